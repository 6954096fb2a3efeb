.plan { gap: 1rem }
h1 { overflow-wrap: anywhere }

nav { display: flex; flex-wrap: wrap; gap: 0 1.4rem; border-bottom: 1px solid var(--border) }
nav a {
  display: flex;
  align-items: center;
  gap: .4rem;
  min-height: 2.4rem;
  color: var(--muted-foreground);
  text-decoration: none;
}
nav a:hover { color: var(--foreground) }
nav a[aria-current] { color: var(--foreground); box-shadow: inset 0 -2px var(--primary) }

.theorem {
  max-width: 62rem;
  color: var(--foreground);
  font: 1.1rem/1.45 var(--font-math);
  white-space: pre-wrap;
  overflow-wrap: anywhere;
}

@media print {
  nav { display: none }
}
