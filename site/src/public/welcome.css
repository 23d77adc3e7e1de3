.welcome { display: grid; gap: 3rem; align-items: center }
h1 { font-size: clamp(2rem, 5vw, 3rem); line-height: 1.1 }
.lead { max-width: 32rem; font-size: 1.15rem }

.hills { width: 100%; max-width: 32rem; height: auto }
.far { fill: var(--primary-text); opacity: .16 }
.near { fill: var(--primary-text); opacity: .24 }
.road { fill: none; stroke: var(--crimson); stroke-width: 2; stroke-dasharray: 1 5; stroke-linecap: round }
.landmark { fill: var(--crimson) }

@media (min-width: 52rem) {
  .welcome { grid-template-columns: 1fr 24rem; min-height: 70vh }
}
