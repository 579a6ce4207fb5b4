.masthead {
  display: flex;
  flex-wrap: wrap;
  gap: 0.5rem 2rem;
  align-items: center;
}

.naming { flex: 1 1 20rem }
.tools { --gap: 0.4rem }
h1 { margin: 0; font-size: clamp(1.5rem, 6vw, 2.1rem); line-height: 1.1 }

/* The week's name is written on a dotted line, as on a paper form. */
input {
  width: min(26rem, 100%);
  padding-inline: 0;
  border: 0;
  border-bottom: 1px dotted var(--ink);
  border-radius: 0;
  background: none;
  box-shadow: none;
  font-family: var(--font-figures);
}

.alert, .sample { margin-top: 1rem }

.closed-title { margin: 0.5rem 0 0; font-family: var(--font-figures); overflow-wrap: anywhere }
.closed-note { margin: 1rem 0 0; padding: 0.5rem 1rem; border: 4px double; color: var(--blue) }
.closed-note strong { letter-spacing: 0.05em; text-transform: uppercase }

.sample {
  padding: 0.5rem 0.5rem 0.5rem 1rem;
  border: 1px dashed var(--blue);
}

.sample p { flex: 1 1 20rem; margin: 0 }

@media print {
  input { width: 100% }
  input::placeholder { color: transparent }
}
