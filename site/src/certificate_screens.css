/* It's the same in dark mode and on paper. */
.parchment {
  display: grid;
  justify-items: center;
  gap: 1rem;
  box-sizing: border-box;
  width: 100%;
  max-width: 52rem;
  margin-inline: auto;
  padding: clamp(1.75rem, 6vw, 3.5rem);
  border: 2px solid var(--waymark-blue);
  outline: 4px double #c99a1c;
  outline-offset: -.9rem;
  background: #fdf8e8;
  color: #2b2618;
  font: 1.15rem/1.5 var(--font-heading);
  text-align: center;
  overflow-wrap: anywhere;
  break-inside: avoid;
  print-color-adjust: exact;
}

.parchment :global(.scallop) { width: 4rem; height: 4rem }
.parchment > * { margin: 0 }
h1 { font-size: clamp(1.4rem, 4vw, 2rem); letter-spacing: .1em; text-transform: uppercase; color: var(--waymark-blue) }
.walker { font-size: clamp(1.8rem, 6vw, 2.75rem); font-style: italic; line-height: 1.2 }
.distance { font-size: clamp(2.5rem, 9vw, 4rem); font-weight: 700; line-height: 1; color: var(--waymark-blue) }
.extent, .breaks { max-width: 32rem }
time { white-space: nowrap }
.motto { font-style: italic; color: #7a5c0a }

footer {
  display: flex;
  flex-wrap: wrap;
  justify-content: space-between;
  gap: .25rem 2rem;
  width: 100%;
  padding-top: 1rem;
  border-top: 1px solid #c99a1c;
  font-size: .95rem;
}

@media print {
  nav { display: none }
}
