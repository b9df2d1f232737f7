// What a visitor sees: what the board is for, and the form to sign in or join.
import ./sign_in { SignInForm }

pub view Welcome() {
  <main class="welcome">
    <div class="stack">
      <svg viewBox="0 0 150 80" width="180" aria-hidden="true">
        <circle cx="40" cy="40" r="38" fill="#c9a06a"/>
        <circle cx="75" cy="40" r="38" fill="#a8443c"/>
        <circle cx="110" cy="40" r="38" fill="#4a6288"/>
      </svg>
      <h1>"Dye Lot Partners"</h1>
      <p class="lead">
        "Too small for the mill's minimum? Fill a vat with labels who like the same colors."
      </p>
      <ol>
        <li>
          "Post the kilos of cashmere that you want, your favorite shade, and others you'd accept."
        </li>
        <li>
          "The mill invites you when a shade can reach a full batch. You choose whether to commit."
        </li>
        <li>
          "Once the batch is confirmed, you meet your partners. Until then, no label sees your name."
        </li>
      </ol>
    </div>
    <SignInForm/>
  </main>
}
