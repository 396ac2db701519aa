.stars { position: relative; display: inline-block; flex: none; width: max-content; vertical-align: middle }
.unlit, .lit { display: flex }
.unlit { color: var(--unlit-star) }
.lit { position: absolute; inset-block: 0; inset-inline-start: 0; overflow: hidden; color: var(--star) }
.stars :global(svg) { flex: none; width: var(--star-size, 1.2rem); height: var(--star-size, 1.2rem); fill: currentColor; stroke-width: 1 }

.picker { margin: 0; padding: 0; border: 0 }
.choices { display: flex; flex-wrap: wrap; align-items: center }
.choices strong { margin-inline-start: 0.75rem }
.choices label { position: relative; display: block; padding: 0.25rem; border-radius: var(--radius); color: var(--muted-foreground) }
.choices label:has(:focus-visible) { outline: 2px solid var(--ring) }
.choices input { position: absolute; inset: 0; z-index: 1; width: 100%; height: 100%; margin: 0; opacity: 0; cursor: pointer }
.choices :global(svg) { display: block; width: 2.2rem; height: 2.2rem; stroke-width: 1.25 }
.choices label:hover, .choices label:has(~ label:hover), .choices .on { color: var(--star) }
.choices .on :global(svg) { fill: currentColor }

/* A high-contrast theme gives every star the same color, so only its fill can say that it's lit. */
@media (forced-colors: active) {
  .unlit :global(svg) { fill: none }
}
