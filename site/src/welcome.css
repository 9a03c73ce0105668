main {
  display: grid;
  grid-template-columns: repeat(auto-fit, minmax(min(22rem, 100%), 1fr));
  gap: 2rem 3rem;
  align-content: center;
  align-items: center;
  max-width: 64rem;
  min-height: 100dvh;
  margin-inline: auto;
  padding: 1.5rem;
}

h1 { font-size: clamp(2rem, 5vw, 2.75rem) }
p { color: var(--muted-foreground); font-size: 1.1rem }
.picture {
  overflow: hidden;
  border-bottom: 0.75rem solid var(--soil);
  border-radius: var(--radius);
}
