.lapsed { display: grid; gap: .5rem; margin: 0; padding: 0; list-style: none; overflow-wrap: anywhere }

.lapsed li {
  margin: 0;
  padding: .75rem 1rem;
  border-radius: var(--radius);
  background: color-mix(in srgb, var(--doubt) 10%, var(--background));
}

.lapsed strong { color: color-mix(in srgb, var(--doubt) 75%, var(--foreground)) }
.lapsed p { margin: .25rem 0 0 }
