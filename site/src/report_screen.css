.bar { display: grid; grid-template-columns: 1fr auto; gap: .25rem }
.bar progress { grid-column: 1 / -1; width: 100% }
