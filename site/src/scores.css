.scores {
  --star-size: 1.4rem;
  display: flex;
  flex-wrap: wrap;
  gap: 1px;
  overflow: hidden;
  border: 1px solid var(--border);
  border-top: 4px solid var(--primary);
  border-radius: calc(var(--radius) * 1.4);
  background: var(--border);
}

.score { display: grid; flex: 1 1 18rem; align-content: start; gap: 0.5rem; padding: 1.25rem; background: var(--card) }
.score > * { margin: 0 }
.headline { display: flex; flex-wrap: wrap; align-items: center; gap: 0.25rem 0.75rem }
.figure { font: 600 clamp(2.4rem, 5vw, 3.4rem)/1 var(--font-heading); font-variant-numeric: lining-nums }

.promises { display: flex; flex: 1 1 100%; flex-wrap: wrap; align-items: baseline; gap: 0.25rem 1rem; padding: 1rem 1.25rem; background: var(--card) }
.promises > * { margin: 0; font-variant-numeric: lining-nums }

.won_back { --color: light-dark(#2b8a5f, #52c08d) }
.awaiting_customer { --color: light-dark(#a8a296, #8a857b) }
.awaiting_owner { --color: var(--star) }
.not_won_back { --color: light-dark(#c2483b, #e57b6f) }

.shares { display: flex; gap: 3px; height: 0.6rem }
.shares span { min-width: 4px; border-radius: 3px; background: var(--color) }
.legend { display: flex; flex-wrap: wrap; gap: 0.1rem 1rem; padding: 0; color: var(--muted-foreground); font-size: 0.85rem; list-style: none }
.legend li { display: flex; align-items: center; gap: 0.4rem; margin: 0 }
.legend li::before { content: ""; width: 0.55rem; height: 0.55rem; border-radius: 50%; background: var(--color) }

/* A high-contrast theme has no colors to spare, so each recovery has a pattern. */
@media (forced-colors: active) {
  .won_back { --pattern: CanvasText }
  .awaiting_customer { --pattern: repeating-linear-gradient(45deg, CanvasText 0 3px, Canvas 0 4.5px) }
  .awaiting_owner { --pattern: repeating-linear-gradient(90deg, Canvas 0 2px, CanvasText 0 3px) }
  .not_won_back { --pattern: Canvas }

  .shares { height: 0.9rem }
  .shares span, .legend li::before { forced-color-adjust: none; border: 1px solid CanvasText; border-radius: 3px; background: var(--pattern) }
  .legend li::before { box-sizing: border-box; width: 0.9rem; height: 0.9rem }
}
