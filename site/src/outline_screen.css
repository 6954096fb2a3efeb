.outline {
  width: 100%;
  max-width: 50rem;
  margin-inline: auto;
  padding: clamp(1rem, 4vw, 3rem);
  font: 1.1rem/1.5 var(--font-math);
  overflow-wrap: anywhere;
}
h2 { font-size: 1.4rem }
p, ul { margin-block: 0 }
ul { padding-inline-start: 1.1rem; list-style: disc }
.step { white-space: pre-line }
button { font: .875rem var(--font-sans) }

@media print {
  button { display: none }
  .outline { max-width: none; padding: 0; border: 0 }
}
