@import "stet/look";

/* Blue ink on warm paper, with a serif for the mathematics. */
@palette { color: #33478f; gray: warm }

:root {
  --font-math: "STIX Two Text", Charter, Cambria, Georgia, "Liberation Serif", serif;
  --font-heading: var(--font-math);
}

.sign-in { width: 100%; max-width: 24rem; margin-inline: auto }
.signed-out { visibility: hidden }
.sign-in-again { width: 26rem; border: 0; background: none; box-shadow: none }
.sign-in-again[open] { display: grid; gap: 1rem }
.sign-in-again > .row { order: -1 }
.sign-in-again::backdrop { background: var(--background) }
fieldset[name=code] { display: contents }

/* The grid needs a wider page than the look's. */
.shell > header, .shell > main:not(.narrow) {
  max-width: none;
  padding-inline: max(1rem, (100% - 80rem) / 2);
}

/* Text that a mathematician wrote. */
.math { font: 1.05rem/1.45 var(--font-math); white-space: pre-wrap; overflow-wrap: anywhere }

/* What a case cites, whether it's being read or edited. */
.citations { margin: 0; padding: 0; list-style: none }
.citations > li { display: flex; align-items: start; gap: .25rem; padding-block: .4rem }
.citations > li + li { border-top: 1px solid var(--border) }
.citations > li > div { flex: 1 }

/* The main thing on a screen, with a panel beside it if there's room. */
.two-panes { display: grid; grid-template-columns: minmax(0, 1fr); gap: 1.5rem; align-items: start }

@media (min-width: 62rem) {
  .two-panes { grid-template-columns: minmax(0, 1fr) clamp(21rem, 31%, 25rem) }
}

/* The grid's colors, for light and dark. A gap, an overlap and an impossibility also differ in
   their borders or their shading, for anyone who can't tell the colors apart. */
[class*="tone-"] {
  color: color-mix(in srgb, var(--hue) 45%, var(--foreground));
  background: color-mix(in srgb, var(--hue) var(--strength), var(--background));
  border: 1.5px solid transparent;
}
.tone-gap, .tone-doubted { --hue: #e5392b; --strength: 14%; border: 1.5px dashed var(--hue) }
.tone-overlap { --hue: #eda000; --strength: 38%; border: 3px double var(--hue) }
.tone-claimed { --hue: #3f63f0; --strength: 17% }
.tone-proved { --hue: #1a9e55; --strength: 24% }
.tone-impossible { --hue: #8a8279; --strength: 12% }
.tone-doubted, .tone-impossible {
  --hatch: color-mix(in srgb, var(--hue) 30%, transparent);
  background-image: repeating-linear-gradient(135deg, transparent 0 6px, var(--hatch) 6px 7px);
}
