.match { --gap: 0.625rem }
h3 { font-size: 1.125rem }
.parties { display: grid; grid-template-columns: 1fr 1fr; gap: 1rem }
.parties a { color: var(--leg); font-weight: 600; text-decoration: none }
.parties a:hover { text-decoration: underline }
.parties small { display: block; color: var(--muted-foreground) }
.homeward { text-align: end }
