.new-part { width: 24rem; background: var(--paper); overflow-wrap: anywhere }
h2 { font-size: 1.4rem }
