.cleaning { --leg: light-dark(#e8b931, #e0c060) }

.days { display: grid; grid-template-columns: repeat(auto-fit, minmax(1.5rem, 1fr)); gap: 2px }
.days span { border-radius: 4px; background: var(--leg); color: var(--background); font-size: 0.75rem; font-weight: 600; line-height: 1.75rem; text-align: center }
.days .cleaning { color: #332800 }
.days .idle { background: var(--muted); color: var(--muted-foreground) }

.itinerary { display: grid; gap: 0.625rem; padding: 0; list-style: none }
li { display: flex; flex-wrap: wrap; justify-content: space-between; align-items: center; gap: 0 1rem; margin: 0; padding-inline-start: 0.75rem; border-inline-start: 4px solid var(--leg) }
small { display: block; color: var(--muted-foreground) }
