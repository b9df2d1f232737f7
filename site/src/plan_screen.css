form, fieldset { max-width: none }
h3 { grid-column: 1 / -1; font: 500 1.5rem var(--font-heading) }
fieldset .row { gap: 0.5rem 1.5rem }
.plan { gap: 1.5rem; margin-block-start: 1.5rem }
.stale { opacity: 0.6 }
label { overflow-wrap: anywhere }
