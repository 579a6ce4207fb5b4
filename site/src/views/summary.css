.summary {
  display: grid;
  grid-template-columns: repeat(auto-fit, minmax(min(16rem, 100%), 1fr));
  gap: 1.1rem 2rem;
  align-items: start;
  padding: 1.1rem;
  border: 1px solid var(--rule);
  border-top: 4px solid var(--blue);
  background: var(--paper);
  font-size: 0.875rem;
}

h2 { font-size: 1.45rem; line-height: 1.15 }
.finding { overflow-wrap: anywhere }
.finding p { margin: 0.4rem 0 0 }

.waiting {
  margin: 0.6rem 0 0;
  padding: 0.4rem 0.6rem;
  border: 1px dashed;
  color: var(--amber);
  font-weight: 700;
}

ul { display: grid; gap: 0.5rem; margin: 0; padding: 0 }

.loss {
  --tone: var(--blue);
  display: grid;
  grid-template-columns: auto minmax(0, 1fr) 5.4rem;
  gap: 0 0.5rem;
  align-items: center;
  line-height: 1.3;
}

.loss.high { --tone: var(--red); color: var(--red); font-weight: 700 }
.loss.overdrawn { --tone: var(--amber); color: var(--amber); font-weight: 700 }
.loss.unfinished { --tone: var(--muted-foreground) }
.loss .letter { grid-row: span 2; font-size: 1rem }
.loss .figure { text-align: right }
.name { overflow: hidden; text-overflow: ellipsis; white-space: nowrap }

.track { position: relative; height: 0.85rem }
.track > div { position: absolute; inset-block: 0; transition: left 0.3s, width 0.3s }
.track > .lost { inset-block: 0.17rem; background: var(--tone) }
.allowed { background: var(--rule) }

.key { display: flex; align-items: center; gap: 0.4rem; margin: 0.8rem 0 0; font-size: 0.8rem }
.key .allowed { width: 1.5rem; height: 0.85rem }
.key .words { flex: 1; font: inherit }

.key input {
  width: 3.2rem;
  height: 1.75rem;
  min-height: 0;
  padding: 0 0.3rem;
  text-align: right;
}

.sums { display: block; margin: 0 }
.sums div { display: flex; justify-content: space-between; padding-block: 0.15rem }
.sums :is(dt, dd) { margin: 0; color: inherit; font-size: inherit; font-weight: inherit }

.sums div:last-child {
  margin-top: 0.25rem;
  border-top: 1px solid;
  border-bottom: 4px double;
  font-size: 1.05rem;
  font-weight: 700;
}

@media print {
  .outcome { break-inside: avoid }
  ul { gap: 0.2rem }
}
