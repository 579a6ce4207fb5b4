.tickets {
  columns: 16rem;
  gap: 1rem;
}

.ticket {
  --tone: var(--ink);
  margin-bottom: 1rem;
  border: 1.5px solid var(--ink);
  background: var(--paper);
  box-shadow: 3px 3px 0 var(--rule);
  font-size: 0.875rem;
  overflow-wrap: anywhere;
  break-inside: avoid;
}

.ticket.high { --tone: var(--red) }
.ticket.overdrawn { --tone: var(--amber) }
.ticket.unfinished { --tone: var(--muted-foreground) }

header {
  display: flex;
  align-items: center;
  gap: 0.7rem;
  padding: 0.6rem 0.75rem;
  border-bottom: 4px double var(--ink);
}

header .letter { font-size: 1.4rem }
h3 { font-size: 1.25rem; line-height: 1.15 }
hgroup p { margin: 0; font-size: 0.8rem }
.origin { font-style: italic }

dl { display: block; margin: 0 }

dl > div {
  display: grid;
  grid-template-columns: 1fr 6rem;
  border-bottom: 1px solid var(--rule);
}

dt, dd {
  display: flex;
  align-items: center;
  margin: 0;
  padding: 0.2rem 0.7rem;
  color: inherit;
  font-size: inherit;
  font-weight: inherit;
}

dt { padding-right: 0.25rem }
dd { justify-content: end; border-left: 1px solid var(--rule) }
em, .tray, .beef { color: var(--muted-foreground) }
.beef { display: block; font-size: 0.75rem }
.tray { flex: none; min-width: 1.4rem; font-size: 0.7rem }
.cut dt { align-items: baseline; font-size: 0.8125rem }
:is(.waste, .cold) dd { padding-inline: 0.35rem }
.cold dt { justify-content: space-between }

.cold-tools dd {
  grid-column: 1 / -1;
  justify-content: space-between;
  min-height: 2.25rem;
  padding-right: 0.35rem;
  border: 0;
}

.cold-tools label { font-size: 0.8125rem; font-weight: 400 }

.delivered, .cuts, .unexplained { font-weight: 700 }
.cuts { border-top: 1px solid var(--ink) }

dl > :not(.cut) dt {
  font-size: 0.72rem;
  letter-spacing: 0.08em;
  text-transform: uppercase;
}

.unexplained, footer {
  background: color-mix(in srgb, var(--tone) 7%, var(--paper));
  color: var(--tone);
}

dl > .unexplained {
  grid-template-columns: 1fr auto;
  border-top: 4px double var(--ink);
  border-bottom: 0;
}

.unexplained dd { border: 0; font-size: 1.35rem }

footer {
  display: flex;
  align-items: center;
  justify-content: space-between;
  padding: 0 0.7rem 0.6rem;
}

.stamp { font-size: 0.75rem; font-weight: 400 }

.high .stamp, .overdrawn .stamp {
  padding: 0.05rem 0.45rem;
  border: 2px solid;
  border-radius: 3px;
  font-weight: 700;
  letter-spacing: 0.05em;
  text-transform: uppercase;
  rotate: -2.5deg;
}

.unplaced {
  margin: 0 0 1rem;
  padding: 0.5rem 0.75rem;
  border: 1px dashed;
  color: var(--amber);
  overflow-wrap: anywhere;
}

@media print {
  .ticket { box-shadow: none; line-height: 1.2 }
  dt, dd { padding-block: 0.12rem }
  .signing { display: flex; gap: 2rem; margin-top: 2rem }
  .signing span { flex: 1; border-top: 1px solid }
}
