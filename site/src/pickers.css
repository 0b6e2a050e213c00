/* It stays in view, so that it's also read at the end of the list, and covers no active option. */
.cut-short { display: block; position: sticky; top: -.25rem; padding: .4rem .5rem; border-bottom: 1px solid var(--border); background: var(--card); font-weight: 600 }
.cut-short ~ :global([role=option]) { scroll-margin-top: 3.5rem }
