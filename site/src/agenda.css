h3 { margin: 0; padding-top: .75rem; border-top: 1px solid var(--border) }
li { padding-block: .4rem }
