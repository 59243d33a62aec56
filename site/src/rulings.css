.rulings { display: flex; align-items: start; gap: 1.25rem; padding: 1rem 1.25rem; border-radius: var(--radius); background: var(--muted) }
.rulings ol { display: grid; gap: 0.75rem; margin: 0; padding: 0; list-style: none }
.rulings li { display: grid; margin: 0 }
.rulings p { margin: 0 }
.corrected { color: var(--muted-foreground) }
.corrected strong { font-weight: 400; text-decoration: line-through }

.outcome { padding: 0.1em 0.6em; border-radius: 0.4em; background: var(--border); font-weight: 650 }
.outcome-yes { background: var(--primary); color: var(--primary-foreground) }
.outcome-no { background: var(--foreground); color: var(--background) }
.rulings .outcome { font-size: 1.5rem }
