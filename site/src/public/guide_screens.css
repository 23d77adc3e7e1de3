.choice { display: flex; justify-content: space-between; align-items: center; font-weight: 600; text-decoration: none }
.choice:hover { color: var(--primary-text) }
.columns { --column-width: 14rem }
