.plot { position: relative; height: var(--plot-height, 17rem); margin: 1.25rem 1.25rem 2rem 2.9rem; color: var(--muted-foreground); font-size: 0.75rem }
.level { position: absolute; inset-inline: 0; border-top: 1px solid var(--border) }
.level span { position: absolute; right: calc(100% + 0.7rem); translate: 0 -50% }
.tick { position: absolute; top: calc(100% + 0.7rem); translate: -50%; white-space: nowrap }
