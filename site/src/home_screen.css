.cards {
  display: grid;
  grid-template-columns: repeat(auto-fill, minmax(min(20rem, 100%), 1fr));
  gap: 1.25rem;
  padding: 0;
  list-style: none;
}
li {
  position: relative;
  margin: 0;
  overflow: hidden;
  border: 1px solid var(--border);
  border-radius: var(--radius);
  background: var(--card);
}
li:hover { border-color: var(--primary) }
.body { display: grid; padding: 1rem }
.progress { margin-top: 0.75rem }

li a {
  color: inherit;
  font-size: 1.05rem;
  font-weight: 600;
  text-decoration: none;
  overflow-wrap: anywhere;
}

/* The link covers its whole card. */
li a::after { content: ""; position: absolute; inset: 0 }
