svg { position: absolute; inset: 0; width: 100%; height: 100%; overflow: visible }
polyline { fill: none; stroke: var(--line); stroke-width: var(--thickness); stroke-linejoin: round; vector-effect: non-scaling-stroke }
.picked { --line: var(--primary-text); --thickness: 4px }
.average { --line: var(--crowd); --thickness: 2px; --pattern: dashed; stroke-dasharray: 5 3 }
.anyone { --line: light-dark(#14a091, #2bb3a3); --thickness: 1.75px }

.revision { position: absolute; width: 0.7rem; height: 0.7rem; border: 2px solid var(--primary-text); border-radius: 50%; background: var(--card); translate: -50% 50% }
.unscored { position: absolute; inset: 0; border-left: 1px solid var(--foreground); background: repeating-linear-gradient(135deg, var(--border) 0 1px, transparent 1px 6px) }
.unscored span { position: absolute; bottom: calc(100% + 0.3rem); color: var(--foreground); font-weight: 600; white-space: nowrap; translate: -50% }

figcaption span::before { content: ""; display: inline-block; width: 1.4rem; margin-inline-end: 0.4rem; border-top: var(--thickness) var(--pattern, solid) var(--line); vertical-align: middle }
