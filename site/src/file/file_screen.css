.papers, .history { display: grid; margin: 0; padding: 0; list-style: none }
small { color: var(--muted-foreground) }

.papers { gap: .5rem }
.papers li { display: flex; gap: .5rem; align-items: center; margin: 0 }
.papers small { margin-inline-start: auto; white-space: nowrap }

.history li {
  position: relative;
  display: grid;
  margin: 0 0 0 .4rem;
  padding: 0 0 1rem 1.1rem;
  border-left: 1px solid var(--border);
  overflow-wrap: anywhere;
}
.history li:last-child { border-color: transparent }
.history li::before {
  content: "";
  position: absolute;
  top: .4rem;
  left: -.3rem;
  width: .55rem;
  height: .55rem;
  border-radius: 50%;
  background: var(--muted-foreground);
}
.history p { margin: 0 }
