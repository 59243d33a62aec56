figure { --plot-height: 21rem }
svg { position: absolute; inset: 0; width: 100%; height: 100% }
polygon { fill: color-mix(in srgb, var(--success) 14%, transparent) }
line { stroke: var(--success); stroke-dasharray: 4 4; vector-effect: non-scaling-stroke }

.axis { width: 100%; margin-bottom: 0.4rem; text-align: center }
.region b { font-weight: 600 }

.mark { position: absolute; display: flex; border-radius: 50%; outline: 2px solid var(--card); font-size: var(--font-size); translate: -50% 50% }
.mark:hover, .mine { z-index: 1 }
.mine { outline-color: var(--primary-text) }
.dot { aspect-ratio: 1; background: var(--primary-text) }
