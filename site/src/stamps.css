.stamps { display: flex; flex-wrap: wrap; gap: .5rem; margin: 0; padding: 0; list-style: none }
.stamps > :global(li) { margin: 0; padding: 0; border: 0; background: none; box-shadow: none; gap: 0 }

/* Each town has its own color of ink. */
.ink {
  --ink: color-mix(in srgb, var(--hue) 75%, var(--foreground));
  display: flex;
  align-items: center;
  gap: .4rem;
  padding: .2rem .6rem;
  border: 3px double var(--ink);
  border-radius: .6rem;
  color: var(--ink);
  overflow-wrap: anywhere;
}

.ink-0 { --hue: #c03434 }
.ink-1 { --hue: #3566cf }
.ink-2 { --hue: #1f8a5b }
.ink-3 { --hue: #8b4cc2 }
.ink strong { font: 700 .8rem/1.5 var(--font-heading); letter-spacing: .06em; text-transform: uppercase }
.ink small { display: block; color: inherit; font-size: .75rem }
.ink button { display: grid; place-items: center; width: 1.5rem; height: 1.5rem; margin-inline-end: -.35rem; color: inherit }
.ink button[aria-pressed] { margin-inline-end: -.25rem; border-radius: .3rem }
.ink button[aria-pressed=false]:not(:hover, :focus-visible) { opacity: .55 }
.ink button[aria-pressed=true] { background: var(--ink); color: var(--background) }
.mark { font-style: italic }
