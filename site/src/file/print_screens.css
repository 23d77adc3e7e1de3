.toolbar, .printout { width: 100%; max-width: 46rem; margin-inline: auto }

.printout { display: grid; gap: 1rem; color: var(--foreground); background: white }
.printout p, .printout h1, .printout h2, .printout ul { margin: 0; max-width: none }

.letterhead { padding-bottom: .75rem; border-bottom: 3px double var(--crimson); text-align: center }
.letterhead p { color: var(--crimson); font-weight: 600 }

.particulars { display: flex; flex-wrap: wrap; gap: .5rem 2rem; justify-content: space-between }
.particulars p { display: grid }

.tracking {
  padding: .75rem;
  border: 1px dashed var(--muted-foreground);
  border-radius: var(--radius);
  text-align: center;
  break-inside: avoid;
}
.code { font-size: 1.4rem; font-weight: 600; letter-spacing: .06em }

@media screen {
  .printout { padding: clamp(1rem, 5vw, 2.5rem); box-shadow: 0 0 0 1px #0001, 0 6px 24px #0001 }
}

@media print {
  .toolbar { display: none }
}
