.welcome {
  display: grid;
  grid-template-columns: repeat(auto-fit, minmax(min(22rem, 100%), 1fr));
  gap: 2.5rem;
  align-content: center;
  align-items: center;
  max-width: 68rem;
  min-height: 92dvh;
  margin-inline: auto;
  padding: 1.5rem;
}
h1 { font-size: clamp(2rem, 5vw, 2.9rem) }
p { font: 1.25rem/1.45 var(--font-math) }

.illustration { display: grid; grid-template-columns: repeat(4, 1fr); grid-auto-rows: 4.2rem; gap: 4px }
.illustration span { display: grid; place-items: center; border-radius: 6px; white-space: pre; text-align: center }
