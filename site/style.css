@import "stet/look";

/* The blue and the crimson are those of Nepal's flag. */
@palette { color: #1b429b; gray: warm }

:root {
  --crimson: #c8163a;
  --radius: 8px;
  --font-size: 15px;
  --font-heading: Charter, Georgia, "Noto Serif", "Liberation Serif", serif;
}

/* The frame */
.shell > header { border-top: 4px solid var(--crimson) }
.brand svg { background: var(--crimson); color: white }
.card + .with-aside { margin-top: 1.75rem }
.with-aside { display: grid; gap: 2rem 3rem; align-items: start; grid-template-columns: minmax(0, 1fr) }
.sections { display: grid; gap: 2rem; grid-template-columns: minmax(0, 1fr) }
.sections > section { border: 0; padding: 0 }
.two-lines { display: grid }
main { overflow-wrap: break-word }

@media (min-width: 60rem) {
  .with-aside { grid-template-columns: minmax(0, 1fr) 21rem }
}

@media print {
  .shell > header { display: none }
}

/* Forms. A dialog may be drawn in a table's cell, whose alignment it shouldn't take. */
dialog { text-align: start; white-space: normal }
.short-form { max-width: 36rem }
.picker { display: grid; gap: .375rem }
.checklist { display: grid; gap: .625rem; justify-items: start; align-content: start }
.checklist legend { font-weight: 600 }
.row-buttons { display: flex; flex: none }
.first-steps { display: grid; gap: .5rem }

/* Signing in */
.sign-in { width: 100%; max-width: 24rem; margin-inline: auto }
.signed-out { visibility: hidden }
.sign-in-again { width: 26rem; border: 0; background: none; box-shadow: none }
.sign-in-again[open] { display: grid; gap: 1rem }
.sign-in-again > .row { order: -1 }
.sign-in-again::backdrop { background: var(--background) }
