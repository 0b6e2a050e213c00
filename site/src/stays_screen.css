.requests {
  display: grid;
  grid-template-columns: repeat(auto-fill, minmax(min(22rem, 100%), 1fr));
  align-items: start;
  gap: 1.25rem;
  padding: 0;
  list-style: none;
}

.requests > li { margin: 0 }
