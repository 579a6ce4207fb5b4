.paste { display: grid; gap: 0.6rem; max-width: none }

textarea {
  min-height: 4.5rem;
  max-height: 12rem;
  background: var(--paper);
  font-family: var(--font-figures);
}

.preview {
  max-height: 15rem;
  margin: 0;
  padding: 0;
  overflow-y: auto;
  border-block: 1px solid var(--rule);
  font-size: 0.85rem;
  overflow-wrap: anywhere;
}

li {
  display: grid;
  grid-template-columns: 1fr 1fr 6rem;
  gap: 0.75rem;
  margin: 0;
  padding: 0.2rem 0.5rem;
  border-bottom: 1px dotted var(--rule);
}

li .figure { text-align: right }
.skipped { color: var(--amber) }
.skipped :last-child { grid-column: span 2 }
