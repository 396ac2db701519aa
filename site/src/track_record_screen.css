.charts, .method { display: grid; grid-template-columns: repeat(auto-fit, minmax(min(17rem, 100%), 1fr)); gap: 1rem }
.method { grid-template-columns: repeat(auto-fit, minmax(min(26rem, 100%), 1fr)); gap: 1rem 2.5rem }
.method h3 { font-size: 1.15rem }
.method p { margin: 0.25rem 0 0; color: var(--muted-foreground) }

.chart { display: grid; grid-template-columns: 1fr; gap: 0.6rem; margin: 0 }
.chart > div { display: grid; grid-template-columns: 3.75rem 1fr; align-items: center }
.chart dd { display: grid; grid-template-columns: 1fr 2.5rem; align-items: center; margin: 0; font-weight: 600; text-align: end }
.track { height: 1.1rem; overflow: hidden; border-radius: 4px; background: var(--muted) }
.bar { display: block; height: 100%; border-radius: 4px; background: var(--star) }
.final .bar { background: var(--primary) }

/* A high-contrast theme drops any background that isn't one of its own colors. */
@media (forced-colors: active) {
  .track { outline: 1px solid CanvasText }
  .track .bar { background: CanvasText }
}

.standings { display: grid; grid-template-columns: repeat(auto-fit, minmax(9rem, 1fr)); align-items: start; gap: 1.25rem }
.standings > div { display: grid; grid-template-columns: 1fr; gap: 0.35rem }
.standings dd { margin: 0; line-height: 1.25 }
.standings .count { font: 600 2rem/1.1 var(--font-heading); font-variant-numeric: lining-nums }
