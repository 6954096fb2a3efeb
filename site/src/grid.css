.grid-box { container-type: inline-size }

table { width: 100%; table-layout: fixed; border-collapse: separate; border-spacing: 3px; user-select: none }
tr, tr:hover { background: none; border: 0 }
.selectable :is(th, .cell) { cursor: pointer }

/* The first row of a fixed table sets the widths, so the corner sizes the rows' headings. */
.corner { width: 1.9rem; height: auto; padding: 0; border: 0 }
.corner.inner { width: 5.6rem }

th {
  position: relative;
  height: auto;
  padding: .3rem .2rem;
  border: 1px solid transparent;
  border-radius: 5px;
  background: color-mix(in srgb, var(--foreground) 9%, var(--background));
  color: var(--foreground);
  font: .92rem/1.1 var(--font-math);
  text-align: center;
  vertical-align: middle;
  white-space: normal;
  overflow-wrap: anywhere;
}
th button { all: unset }
th button::after { content: ""; position: absolute; inset: 0 }
th.negated { background: none; border-color: var(--border) }
th[scope=row]:not(.inner) span { writing-mode: vertical-rl; rotate: 180deg; white-space: nowrap; vertical-align: middle }

.cell {
  height: 4.6rem;
  padding: .15rem .25rem;
  border-radius: 6px;
  font-size: .9rem;
  line-height: 1.3;
  text-align: center;
  transition: opacity .12s;
}
.dense .cell { height: 3.4rem; font-size: .78rem }
.selectable :is(th, .cell):hover { filter: brightness(.96) }
.cell[aria-selected=false]:not(.at-risk) { opacity: .45 }
.cell[aria-selected=true] { box-shadow: 0 0 0 1.5px var(--foreground) }
.cell.at-risk { color: #fff; background: #b92b20; border: 1.5px solid transparent; font-weight: 600 }

.void { font-size: 1.15rem }
.taker { display: flex; justify-content: center; white-space: pre }
.name { overflow: hidden; text-overflow: ellipsis }

/* On a phone, eight columns only have room for the cases' numbers. */
@container (max-width: 38rem) {
  table { border-spacing: 2px }
  .corner { width: 1.3rem }
  .corner.inner { width: 2.1rem }
  th { padding: .2rem 0; font-size: .78rem }
  th[scope=row].inner span, .dense th.inner span { writing-mode: vertical-rl; rotate: 180deg; max-height: 6rem; vertical-align: middle }
  .dense .cell { padding: 0; font-size: .68rem }
  .dense .name { display: none }
}
