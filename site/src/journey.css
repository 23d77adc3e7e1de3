ol, ul { display: grid; margin: 0; padding: 0; list-style: none }
li, h3, h4, p { margin: 0; overflow-wrap: anywhere }
h3, h3 + p { break-after: avoid }

.take-along { display: grid; grid-template-columns: 2rem 1fr; gap: .75rem; place-items: center start }
.take-along :global(svg) { justify-self: center }

.stop, .from-home { position: relative; display: grid; grid-template-columns: 2rem 1fr; gap: .75rem }
.stop:not(:last-child) { padding-bottom: 1.25rem }
.stop:not(:last-child)::before {
  content: "";
  position: absolute;
  inset: 2.25rem auto .25rem calc(1rem - 1px);
  border-left: 2px dotted var(--primary-text);
}

.marker {
  display: grid;
  place-items: center;
  height: 2rem;
  border: 2px solid;
  border-radius: 50%;
  color: var(--primary-text);
}

.steps { gap: .75rem; margin-top: .625rem }
.step { position: relative; padding-left: 1.75rem; break-inside: avoid }
.step h4 { font: inherit; font-weight: 600 }
.why strong { color: light-dark(var(--crimson), #ff8fa3) }

.stops { counter-reset: step }
.step::before {
  counter-increment: step;
  content: counter(step) ".";
  position: absolute;
  left: 0;
  color: var(--muted-foreground);
  font-weight: 600;
}

.from-home .step { padding-left: 0 }
.from-home .step::before { content: none }

/* The applicant ticks this box with a pen. */
@media print {
  .step { padding-right: 2rem }
  .step::after { content: ""; position: absolute; top: 0; right: 0; width: 1.1rem; height: 1.1rem; border: 1.5px solid }
}
