.welcome {
  display: grid;
  grid-template-columns: repeat(auto-fit, minmax(min(20rem, 100%), 1fr));
  align-items: center;
  align-content: center;
  gap: 2rem 4rem;
  max-width: 62rem;
  min-height: 100dvh;
  margin-inline: auto;
  padding: 1.5rem;
}

.welcome :global(.scallop) { width: 4.5rem; height: 4.5rem }
h1 { font-size: 2.75rem }
p { font-size: 1.2rem }
ol { display: grid; gap: .6rem; color: var(--muted-foreground) }
strong { color: var(--foreground) }
