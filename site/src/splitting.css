.splitting { --gap: .5rem; padding-top: .75rem; border-top: 1px solid var(--border) }
.splitting button[aria-pressed=true] { background: var(--primary); color: var(--primary-foreground) }
.splitting dl { display: grid; grid-template-columns: auto minmax(0, 1fr); gap: .35rem 1rem; align-items: baseline; margin: 0 }
.splitting dd { margin: 0 }
