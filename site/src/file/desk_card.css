.desk { display: grid; gap: .75rem; padding: 1rem }
.title { flex: 1; min-width: 9rem }
h3, p, .desk > div { margin: 0 }

.verdict {
  display: grid;
  flex: none;
  place-items: center;
  width: 2.25rem;
  height: 2.25rem;
  border-radius: 50%;
  background: color-mix(in srgb, currentColor 12%, transparent);
}

.objection {
  display: flex;
  flex-wrap: wrap;
  gap: .5rem;
  align-items: center;
  padding-top: .75rem;
  border-top: 1px solid var(--border);
}
.objection p { display: grid; flex: 1 1 14rem; overflow-wrap: anywhere }
.rewording { flex: 1 0 100%; overflow-wrap: anywhere }
.refused { color: var(--muted-foreground); text-decoration: line-through }
