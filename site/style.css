@import "stet/look";

/* The page is undyed and its buttons are ink, so that the shades are the only strong colors. */
@palette { color: #8a3b34; gray: warm; buttons: ink }

:root { --font-heading: "Iowan Old Style", "Palatino Linotype", Palatino, Georgia, serif }
h1 { font-size: 2rem; font-weight: 500 }
.brand { font-family: var(--font-heading) }
nav .badge { border-radius: 1rem; background: var(--primary-text); color: var(--background) }
.columns { align-items: start }
.account { display: flex; gap: 0.5rem; align-items: center; color: inherit; text-decoration: none }
.account .wide-only { max-width: 12rem; overflow: hidden; text-overflow: ellipsis; white-space: nowrap }

/* On a tablet, the mill's six links only fit in the bar without these. */
@media (48rem < width < 72rem) {
  .shell > header nav svg, .account .wide-only { display: none }
}

/* What people have typed is shown whole. The look would end a list's small print after one line. */
main :is(h1, h2, h3, p, strong, .shade-tag):not(td *) { overflow-wrap: anywhere }
main .list small { white-space: normal; overflow-wrap: anywhere }

/* Signing in */
.sign-in { width: 100%; max-width: 24rem; margin-inline: auto }
.signed-out { visibility: hidden }
.sign-in-again { width: 26rem; border: 0; background: none; box-shadow: none }
.sign-in-again[open] { display: grid; gap: 1rem }
.sign-in-again > .row { order: -1 }
.sign-in-again::backdrop { background: var(--background) }
fieldset[name=code] { display: contents }

/* Yarn. The edge keeps a very pale or very dark shade from vanishing into the page. */
:root { --yarn-edge: inset 0 0 0 1px light-dark(#0003, #fff4) }

.shade-tag { display: inline-flex; gap: 0.4em; align-items: baseline }

.shade-tag::before {
  content: "";
  flex: none;
  align-self: center;
  width: 1.1em;
  height: 1.1em;
  border-radius: 50%;
  background: var(--shade);
  box-shadow: var(--yarn-edge);
}

/* A knitted swatch: the shade, under rows of stitches. */
.knit { display: block; background: url(/stitch.svg) 0 0 / 14px 10px, var(--shade) }

/* A form whose fields are side by side. */
.fields { display: flex; flex-wrap: wrap; gap: 1rem; align-items: start }
.fields > div { flex: 1 1 8rem }
.fields > div:first-child { flex: 3 1 14rem }
.fields input[type=color] { width: 100% }

/* A screen about one vat: a strip of its shade, and then its drawing beside its requests. */
.knit.banner { height: 3.75rem; border-radius: var(--radius); box-shadow: var(--yarn-edge) }
.vat-screen { display: grid; grid-template-columns: 16rem minmax(0, 1fr); gap: 1.5rem 2.5rem; align-items: start }
.vat-screen > aside { display: grid; gap: 1.5rem }
.vat-screen > aside > .vat { max-width: 10rem; margin-inline: auto }
.vat-screen > aside > div { display: grid; gap: 0.5rem; justify-items: start }

@media (width < 48rem) {
  .vat-screen { grid-template-columns: minmax(0, 1fr) }
  .vat-screen > aside { grid-template-columns: 5rem 1fr; align-items: center }
}

/* The requests in a vat or a batch. */
.shares .who { flex: 1 1 10rem }
.shares .preference { display: flex; flex: 0 1 13rem; gap: 0.4em; align-items: baseline }
.shares .preference > .muted { flex: none }
.shares .standing { flex: 0 0 9rem }
.shares .number { min-width: 3.5rem; margin-inline-start: auto; font-weight: 600; text-align: end }
.shares input { align-self: center }

@media (width < 40rem) {
  .shares > li { display: grid; grid-template-columns: auto minmax(0, 1fr) auto; gap: 0.25rem 0 }
  .shares input { margin-inline-end: 0.75rem }
  .shares .who { grid-area: 1 / 2 }
  .shares .number { grid-area: 1 / 3 }
  .shares .preference { grid-area: 2 / 2 }
  .shares .standing { grid-area: 2 / 3 }
}
