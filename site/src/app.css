@media screen {
  .page {
    padding: 2.1rem max(1rem, (100% - 82rem) / 2) 4rem;

    /* The stripes along the top are a butcher's apron's. */
    background: repeating-linear-gradient(90deg, #1f3a5f 0 22px, #fffdf7 22px 26px) top / 100% 14px no-repeat;
  }

  main {
    display: grid;
    grid-template-columns: minmax(0, 1fr);
    gap: 1.5rem;
    align-items: start;
    margin-top: 1.25rem;
  }
}

@media screen and (min-width: 70rem) {
  main { grid-template-columns: 20.5rem minmax(0, 1fr) }
  .glance { position: sticky; top: 1rem; max-height: calc(100dvh - 2rem); overflow-y: auto }
}

.work :global([role="tablist"]) { flex-wrap: wrap; row-gap: 0; margin-bottom: 1rem }
.work :global([role="tab"]) { font: 600 1.1rem var(--font-heading) }
.panel { display: grid; grid-template-columns: minmax(0, 1fr); gap: 1rem; padding: 0 }

/* On a narrow screen the summary goes under the work, which would otherwise be out of sight. */
@media screen and (width < 70rem) {
  .glance { order: 1 }
}

@media print {
  .work :global([role="tablist"]), .panel > :global(:not(.printout)) { display: none }
  .panel { display: block }
  .glance { margin-block: 1rem }
}
