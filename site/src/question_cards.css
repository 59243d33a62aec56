.questions { display: grid; grid-template-columns: repeat(auto-fill, minmax(min(19rem, 100%), 1fr)); gap: 1rem; padding: 0; list-style: none }
.card { position: relative; display: flex; flex-direction: column; gap: 0.5rem; margin: 0 }
.card:hover { border-color: var(--primary-text) }
.card h2 { margin: 0; font-size: 1.2rem; line-height: 1.3 }
.card h2 a { color: inherit; text-decoration: none }

/* This makes the whole card the link. */
.card h2 a::after { content: ""; position: absolute; inset: 0 }

.standing { margin-top: auto; padding-top: 0.75rem }
.gauge { flex: 1; height: 0.5rem; overflow: hidden; border-radius: 1rem; background: var(--border) }
.gauge span { display: block; height: 100%; background: var(--primary-text) }

.season-tag { display: flex; align-items: center; gap: 0.4rem; color: var(--primary-text); font-weight: 600 }
