.next-step {
  display: flex;
  flex-wrap: wrap;
  gap: .75rem;
  align-items: center;
  padding: .875rem 1rem;
  background: color-mix(in srgb, var(--primary) 7%, var(--card));
}
.next-step > p { flex: 1 1 18rem; margin: 0; max-width: none }
