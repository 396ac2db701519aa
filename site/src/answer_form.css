.remedies { display: flex; flex-wrap: wrap; gap: 0.5rem }
.remedies label { padding: 0.55rem 0.9rem; border: 1px solid var(--border); border-radius: var(--radius); cursor: pointer }
.remedies label:has(:checked) { border-color: var(--primary); background: color-mix(in oklab, var(--primary) 9%, var(--card)) }
.due { display: grid; gap: 0.35rem }
.due :global(input) { max-width: 14rem }
