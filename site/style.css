@import "stet/look";

/* Blue ink on warm paper, with a serif for the mathematics. */
@palette { color: #33478f; gray: warm }

:root {
  --font-math: "STIX Two Text", Charter, Cambria, Georgia, "Liberation Serif", serif;
  --font-heading: var(--font-math);
}

.sign-in { width: 100%; max-width: 24rem; margin-inline: auto }
.signed-out { visibility: hidden }
.sign-in-again { width: 26rem; border: 0; background: none; box-shadow: none }
.sign-in-again[open] { display: grid; gap: 1rem }
.sign-in-again > .row { order: -1 }
.sign-in-again::backdrop { background: var(--background) }
fieldset[name=code] { display: contents }

/* Text that a mathematician wrote. */
.math { font: 1.05rem/1.45 var(--font-math); white-space: pre-wrap; overflow-wrap: anywhere }

/* The main thing on a screen, with a panel beside it if there's room. */
.two-panes { display: grid; grid-template-columns: minmax(0, 1fr); gap: 1.5rem; align-items: start }

@media (min-width: 62rem) {
  .two-panes { grid-template-columns: minmax(0, 1fr) 25rem }
}
