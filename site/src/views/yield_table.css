p { max-width: 44rem; margin: 0 }
form { flex-wrap: nowrap }
form input { width: 11rem }
strong { font: 700 1rem var(--font-heading) }
input.figure { width: 3.75rem; min-height: 0; padding: 0 0.3rem; text-align: right }
