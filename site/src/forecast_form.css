.chance { display: flex; flex-wrap: wrap; align-items: center; gap: 0.5rem }
.chance input { width: 5.5rem; height: auto; padding: 0.25rem; font-size: 2.25rem; font-weight: 650; text-align: center }
input[type=range] { width: 100% }
.stakes { display: grid; grid-template-columns: 1fr 1fr; gap: 0.75rem }
.stakes div { padding: 0.6rem 0.8rem; border-radius: var(--radius); background: var(--muted) }
.stakes dt { color: var(--muted-foreground); font-size: 0.85em }
.stakes dd { margin: 0; font-size: 0.85em }
.stakes :global(.points) { display: block; font-size: 1.25rem }
.stakes dd + dd { margin-top: 0.4rem }
