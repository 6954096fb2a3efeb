.plan { gap: 1rem }
h1 { overflow-wrap: anywhere }

.theorem {
  max-width: 62rem;
  color: var(--foreground);
  font: 1.1rem/1.45 var(--font-math);
  white-space: pre-wrap;
  overflow-wrap: anywhere;
}

@media print {
  .plan :global([role=tablist]) { display: none }
}
