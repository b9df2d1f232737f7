<svg xmlns="http://www.w3.org/2000/svg" viewBox="0 0 14 10" fill="none">
  <path d="M0 0Q1.5 7 7 10Q12.5 7 14 0M0 0Q6 1 7 9Q8 1 14 0" stroke="#000" stroke-opacity=".13"/>
  <path d="M2.5 3L5 6.5M11.5 3L9 6.5" stroke="#fff" stroke-opacity=".13" stroke-width="2" stroke-linecap="round"/>
</svg>
