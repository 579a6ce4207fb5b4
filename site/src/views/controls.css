select { width: 9.5rem; height: 2rem; min-height: 0; padding-block: 0 }
.unchosen { border-color: var(--amber); color: var(--amber) }
