.story { container-type: inline-size; overflow: hidden; border: 1px solid var(--border); border-radius: calc(var(--radius) * 1.4); background: var(--card) }
header, .parts, .part > * { margin: 0 }

header { display: flex; flex-wrap: wrap; align-items: center; gap: 0.5rem 0.75rem; padding: 0.9rem 1.25rem; border-bottom: 1px solid var(--border) }
hgroup { display: grid; flex: 1 1 11rem; gap: 0; min-width: 0; overflow-wrap: anywhere }
hgroup p { margin: 0; font-size: 0.85rem }
h3 { font-size: 1.25rem }
h3 a { color: inherit; text-decoration: none }
h3 a:hover { text-decoration: underline }

.parts { display: grid }
.part { position: relative; display: flex; flex-direction: column; gap: 0.4rem; min-width: 0; padding: 1rem 1.25rem }
.part + .part { border-top: 1px solid var(--border) }
.part small { margin-top: auto }
.gist { display: flex; align-items: center; gap: 0.5rem; font-weight: 600 }
.answer { background: color-mix(in oklab, var(--primary) 7%, var(--card)) }
.answer .gist { color: var(--primary-text) }

/* The limit keeps a review of a thousand blank lines from pushing the others off the screen. */
.words { max-height: 45rem; overflow-y: auto; overflow-wrap: anywhere; white-space: pre-line }

@container (min-width: 44rem) {
  .parts { grid-template-columns: repeat(3, 1fr) }
  .part + .part { padding-inline-start: 1.6rem; border-top: 0; border-inline-start: 1px solid var(--border) }

  .part + .part::before {
    content: "›" / "";
    position: absolute;
    inset: 0.85rem auto auto -0.7rem;
    width: 1.35rem;
    border: 1px solid var(--border);
    border-radius: 50%;
    background: var(--card);
    color: var(--muted-foreground);
    line-height: 1.22rem;
    text-align: center;
  }
}
