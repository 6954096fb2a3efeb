.assumptions { font: 1.02rem/1.3 var(--font-math); overflow-wrap: anywhere }
.assumptions span { display: inline-block }
.blocks { margin: .25rem 0 0; padding-inline-start: 1.1rem; list-style: disc }
.picker { display: grid; grid-template-columns: 1fr auto; gap: .3rem 1rem; align-items: center }

/* True and False are assumptions, so they stand out from Either. */
.picker button[aria-pressed=true]:not(:last-child) { background: var(--primary); color: var(--primary-foreground) }
