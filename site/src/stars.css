.stars { position: relative; display: inline-block; flex: none; width: max-content; vertical-align: middle }
.unlit, .lit { display: flex }
.unlit { color: var(--unlit-star) }
.lit { position: absolute; inset-block: 0; inset-inline-start: 0; overflow: hidden; color: var(--star) }
.stars :global(svg) { flex: none; width: var(--star-size, 1.2rem); height: var(--star-size, 1.2rem); fill: currentColor; stroke-width: 1 }
