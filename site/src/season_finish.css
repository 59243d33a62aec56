.celebration { display: grid; justify-items: center; gap: 0.75rem; padding: 1.5rem 1rem; border-radius: var(--radius); background: var(--muted); text-align: center }
.celebration h2 { margin: 0 }
.has-winners { border: 1px solid light-dark(#fcd34d, #78591a); background: light-dark(#fffbeb, #241d0c) }
.cup { display: grid; place-items: center; width: 3.5rem; height: 3.5rem; border-radius: 50%; background: #fcd34d; color: #422006 }
.cup :global(svg) { width: 1.9rem; height: 1.9rem }

.winners { display: flex; flex-wrap: wrap; gap: 0.5rem 2rem; margin: 0; padding: 0; list-style: none }
.winners li { display: flex; align-items: center; gap: 0.6rem; margin: 0 }
.celebration .winners { justify-content: center; font-size: 1.35rem }
.winners strong, .still-open { overflow-wrap: anywhere }
