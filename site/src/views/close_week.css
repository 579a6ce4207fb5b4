.closing { width: 30rem; background: var(--paper); overflow-wrap: anywhere }
h2 { font-size: 1.4rem; outline: none }
h3 { margin: 0; font-size: 1.1rem }
.last-word { padding-left: 0.75rem; border-left: 4px solid var(--blue) }
:is(.last-word, .carried) p { margin: 0.4rem 0 0 }
ul { margin: 0; padding: 0 }

li {
  display: grid;
  grid-template-columns: auto minmax(0, 1fr) auto;
  gap: 0.5rem;
  align-items: baseline;
  margin: 0;
  padding-block: 0.3rem;
  border-bottom: 1px solid var(--rule);
}
