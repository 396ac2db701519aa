@import "stet/look";

@palette { color: #1f6b52; gray: warm }

:root {
  --font-heading: "Iowan Old Style", "Palatino Linotype", Palatino, Georgia, serif;
  --font-size: 15px;
  --radius: 10px;
  --star: light-dark(#d98a0b, #f2b544);
  --unlit-star: light-dark(#e0dbd2, #4a463f);
}

h1 { font-size: 2rem; overflow-wrap: anywhere }
h2 { font-size: 1.5rem }
h2, h3 { font-family: var(--font-heading) }
hgroup { overflow-wrap: anywhere }
.flow > section { border-top: 1px solid var(--border) }

.eyebrow {
  color: var(--muted-foreground);
  font: 600 0.72rem/1.4 var(--font-sans);
  letter-spacing: 0.08em;
  text-transform: uppercase;
}

/* The frame */
.brand { min-width: 0; font-family: var(--font-heading); font-size: 1.15rem }
.brand span, .account-menu .wide-only { max-width: min(16rem, 55vw); overflow: hidden; text-overflow: ellipsis; white-space: nowrap }
.shell nav .badge { border-radius: 1rem; background: var(--primary); color: var(--primary-foreground); font-weight: 600 }

/* This makes room for an owner's four links, as on a phone that's held sideways. */
@media (48rem < width < 64rem) {
  .shell > header:has(nav > :nth-child(4)) :is(nav svg, .account-menu .wide-only) { display: none }
}

/* The public page */
.masthead h1 { font-size: clamp(2.1rem, 5vw, 3.2rem); line-height: 1.1 }
.list-controls { display: flex; flex-wrap: wrap; align-items: end; gap: 0.75rem 1.5rem; margin-top: 2rem }
.list-controls [role=tablist] { flex: 99 1 20rem }
.list-controls input { flex: 1 1 16rem; width: auto }

/* Forms */
.field-row { display: grid; grid-template-columns: repeat(auto-fit, minmax(13rem, 1fr)); gap: 1rem; align-items: start }
form.card { max-width: none }
form.card > :is(p, h2, hgroup) { margin: 0 }
.prompt { display: flex; flex-wrap: wrap; align-items: center; gap: 0.75rem }
.prompt > p { flex: 1 1 16rem; max-width: none; margin: 0 }
.published-name { font-weight: 600; overflow-wrap: anywhere }
textarea { min-height: 6.5rem }

/* Signing in */
.sign-in { width: 100%; max-width: 24rem; margin-inline: auto }
.sign-in button { width: 100% }
.way-back { max-width: none; text-align: center }
.signed-out { visibility: hidden }
.sign-in-again { width: 26rem; border: 0; background: none; box-shadow: none }
.sign-in-again[open] { display: grid; gap: 1rem }
.sign-in-again > .row { order: -1 }
.sign-in-again::backdrop { background: var(--background) }
fieldset[name=code] { display: contents }
