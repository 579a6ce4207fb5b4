.sure { min-width: 13.5rem }
.guesses { min-width: 10.5rem }

.source {
  display: grid;
  grid-template-columns: minmax(0, 10rem) 4.6rem;
  gap: 0.1rem 0.4rem;
  align-items: center;
}

/* A proposal looks penciled in, and a confirmed match looks inked. */
.picker {
  justify-content: space-between;
  height: 2rem;
  min-height: 0;
  padding: 0 0.5rem;
  border: 1px dashed var(--muted-foreground);
  background: none;
  box-shadow: none;
  font-style: italic;
  font-weight: 400;
}

.placed .picker {
  border: 1px solid var(--blue);
  color: var(--blue);
  font-style: normal;
  font-weight: 600;
}

.shown { flex: 1; overflow: hidden; text-align: start; text-overflow: ellipsis; white-space: nowrap }
.tick { display: flex; color: var(--green); font-size: 1.2rem }
.note { grid-column: 1 / -1; color: var(--muted-foreground); font-size: 0.75rem }
.note.doubtful { color: var(--amber); font-weight: 600 }
