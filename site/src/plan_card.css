.plan-cards { display: grid; grid-template-columns: repeat(auto-fill, minmax(min(30rem, 100%), 1fr)); gap: 1rem }

.plan-card { position: relative; display: flex; flex-wrap: wrap; align-items: center; gap: 1.25rem }
.plan-card:hover { border-color: var(--primary) }
.plan-card > .stack { --gap: .45rem; flex: 1 1 14rem; min-width: 0 }
h2 { font: 700 1.35rem/1.2 var(--font-math); overflow-wrap: anywhere }

/* The title's link covers the whole card. */
a { color: inherit; text-decoration: none }
a::after { content: ""; position: absolute; inset: 0 }

.thumbnail { display: grid; gap: 2px; margin: 0; width: 8.5rem; height: 8.5rem }
.thumbnail div { display: flex; gap: 2px }
.thumbnail span { flex: 1; border-width: 1px; border-radius: 3px }
