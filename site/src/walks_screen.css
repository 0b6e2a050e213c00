.walks {
  display: grid;
  grid-template-columns: repeat(auto-fill, minmax(min(20rem, 100%), 1fr));
  gap: 1.25rem;
  padding: 0;
  list-style: none;
}

.walks > li { margin: 0 }
.card { display: grid; gap: .5rem; align-content: start; height: 100%; color: inherit; text-decoration: none }
.card:hover { border-color: var(--primary) }
.card .row { justify-content: space-between; flex-wrap: nowrap; align-items: start }
h2 { min-width: 0; overflow-wrap: anywhere }
.card p { margin: 0 }
.distance { font: 600 2.25rem/1.2 var(--font-heading); color: var(--primary-text) }
.new { padding: 1.25rem; border: 2px dashed var(--border); border-radius: var(--radius) }
