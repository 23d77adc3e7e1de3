form, .alert { max-width: 48rem }
.mark { flex-wrap: wrap; row-gap: .5rem }
.mark > :first-child { min-width: 12rem }
.mark > .segmented { flex: none }
.mark > .below { flex: 1 0 100%; margin: 0 }
.objects[aria-pressed=true] { background: var(--crimson); color: white }
