.paper { flex-wrap: wrap; row-gap: .5rem }
.paper > :first-child { min-width: 12rem }
.paper > .segmented { flex: none }
.paper > .below { flex: 1 0 100%; margin: 0 }
.objects[aria-pressed=true] { background: var(--crimson); color: white }
