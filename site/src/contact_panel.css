.contact { display: grid; gap: 0.5rem; padding: 1rem 1.25rem; border: 1px dashed var(--input); border-radius: calc(var(--radius) * 1.4); overflow-wrap: anywhere }
.contact > * { margin: 0 }
h2 { display: flex; align-items: center; gap: 0.4rem }
form { display: flex; flex-flow: row wrap; align-items: end; gap: 0.75rem; max-width: none }
form > :global(div) { flex: 1 1 18rem }
form > button { align-self: end }
