@import "stet/look";

/* Controls are apron blue, which leaves red for meat that's missing. */
@palette { color: #1f3a5f; gray: warm }

:root {
  --radius: 4px;
  --font-heading: "Iowan Old Style", "Palatino Linotype", Georgia, "Liberation Serif", serif;
  --font-figures: ui-monospace, Menlo, Consolas, "Liberation Mono", monospace;

  --bench: light-dark(#f1eadc, #191715);
  --paper: light-dark(#fffdf7, #262320);
  --ink: light-dark(#27221d, #ede5d6);
  --rule: light-dark(#d9d0bf, #48423a);
  --blue: light-dark(#1f3a5f, #9dbbe3);
  --red: light-dark(#a31f24, #ff9088);
  --amber: light-dark(#8a5200, #f0bc62);
  --green: light-dark(#2c6639, #8fce9d);

  --border: var(--rule);
  --muted-foreground: light-dark(#615749, #b8ae9f);
  --primary-text: var(--blue);
  --destructive: var(--red);
  --success: var(--green);
  --warning: var(--amber);
  --secondary: light-dark(#f8f2e5, #262320);
}

html, body {
  background: var(--bench);
  color: var(--ink);
}

/* Without an edge, plain buttons and chips would fade into the paper. */
button:is(:not([class], [role], [aria-pressed]), .small:not(.ghost), .end, .guesses), .chip {
  box-shadow: inset 0 0 0 1px color-mix(in srgb, var(--ink) 30%, transparent);
}

h2, h3 { font-family: var(--font-heading) }

.figure {
  font-family: var(--font-figures);
  white-space: nowrap;
}

/* A piece's letter, which stands for it all over the page. */
.letter {
  display: inline-grid;
  flex: none;
  place-content: center;
  min-width: 1.5em;
  height: 1.5em;
  border: 1.5px solid;
  border-radius: 1em;
  font: 700 0.95em/1 var(--font-figures);
}

/* A letter or a number, and then a label. */
.named { display: inline-flex; align-items: baseline; gap: 0.5rem; overflow-wrap: anywhere }

/* The data tables are dressed as pages of a ledger. */
.ledger {
  --row-background: var(--paper);
  margin-inline: 0;
  border: 1.5px solid var(--ink);
  border-radius: 0;
  background: var(--paper);
}

.ledger th { border-bottom: 4px double var(--ink); background: var(--paper) }
.ledger td { padding-block: 0.35rem }
.ledger input.figure { height: 2rem }
.ledger .roomy { flex-basis: 100% }
.ledger .multi-select { width: 100% }
.ledger .multi-select input { flex: 1 1 3.5rem; width: 3.5rem; min-width: 0 }

/* On the right, a toast would cover the controls that it's about. */
.toasts { --toasts-inset: auto auto 1rem 1rem }

@media screen {
  .page .print-only { display: none }
}

@page { margin: 12mm }

@media print {
  :root { --bench: white; --paper: white; font-size: 12.5px; print-color-adjust: exact }
  .page .screen-only, .toasts { display: none }
}
