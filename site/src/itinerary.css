.legend { display: flex; flex-wrap: wrap; gap: .25rem 1.25rem; font-size: .8rem; color: var(--muted-foreground) }
.legend span::before { content: ""; display: inline-block; width: 1.25rem; margin: 0 .4rem .15rem 0; border-top: 4px solid var(--primary-text) }
.legend .doubtful::before { border-color: var(--doubt) }
.legend .uncredited::before { border-top: 4px dotted var(--muted-foreground) }
.legend .ride::before { border-top: 2px dashed var(--ride) }

.breaks { padding: .75rem 1rem; border-radius: var(--radius); background: var(--muted); overflow-wrap: anywhere }
.breaks h2 { font-size: 1rem }
.breaks ol { margin: .25rem 0 0 }

.days { margin: 0; padding: 0; list-style: none }

.days > li {
  display: grid;
  grid-template-columns: 6.5rem 1fr 7rem;
  gap: .75rem 1rem;
  margin: 0;
  padding: 1rem .25rem;
  scroll-margin-top: 4rem;
  border-bottom: 1px solid var(--border);
}

.days .stack { --gap: .5rem; min-width: 0 }
time { font-weight: 600 }
time small, .distance small { display: block; font-weight: 400; color: var(--muted-foreground) }
h3 { font-size: 1rem }
.days .ride { display: flex; align-items: center; gap: .4rem; color: var(--ride) }
.distance { text-align: end; font-variant-numeric: tabular-nums }

.pace { position: relative; height: .4rem; margin-block: .4rem; border-radius: 1rem; background: var(--border) }
.pace > div { height: 100%; border-radius: inherit; background: var(--primary-text) }
.pace.fast > div { background: var(--doubt) }
.pace::after { content: ""; position: absolute; inset: -.15rem auto -.15rem 66.7%; border-left: 2px solid var(--foreground) }

.doubts { grid-column: 2 / -1; padding: .75rem 1rem; border-radius: var(--radius); background: var(--muted) }
.doubts :global(button) { border: 1px solid var(--input); background: var(--card) }
.doubts :global(form) { margin-top: .5rem }
.open .doubts { background: color-mix(in srgb, var(--doubt) 10%, var(--background)) }
.open .doubt { color: color-mix(in srgb, var(--doubt) 75%, var(--foreground)); font-weight: 600 }

@media (max-width: 40rem) {
  .days > li { grid-template-columns: 1fr 6rem }
  time, .doubts { grid-column: 1 / -1 }
  time small { display: inline; margin-inline-start: .5rem }
}
