.sharing { width: 34rem; background: var(--paper) }
h2 { font-size: 1.4rem }
ul { margin: 0; padding: 0 }

li {
  display: grid;
  grid-template-columns: minmax(0, 1fr) 5.25rem 4.75rem;
  gap: 0.5rem;
  align-items: center;
  margin: 0;
  padding-block: 0.3rem;
  border-bottom: 1px solid var(--rule);
  overflow-wrap: anywhere;
}

li > :not(:first-child) { text-align: right }
.heads { border-bottom: 4px double var(--ink); color: var(--muted-foreground); font-size: 0.78rem }
.balance { margin: 0; font-weight: 600 }
