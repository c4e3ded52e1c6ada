.calendar { position: relative; display: grid; grid-template-columns: repeat(auto-fit, minmax(15rem, 1fr)); gap: 1rem 2rem }
.earlier, .later { position: absolute; top: 0 }
.earlier { inset-inline-start: 0 }
.later { inset-inline-end: 0 }

.month { display: grid; grid-template-columns: repeat(7, 1fr); gap: 2px; align-content: start; text-align: center }
.month h3 { grid-column: 1 / -1; font-size: 1rem; line-height: 2rem }
.month small { color: var(--muted-foreground) }

/* Each checkbox is invisible and covers its day, so the keyboard and screen readers still work. */
label { position: relative; display: grid; grid-template-columns: 1fr; place-items: center; align-content: center; width: auto; height: 2.25rem; border-radius: var(--radius) }
input { position: absolute; inset: 0; width: 100%; height: 100%; margin: 0; opacity: 0 }
label:hover { background: var(--muted) }
label:has(:checked) { background: var(--primary); color: var(--primary-foreground); font-weight: 600 }
label:has(:disabled) { opacity: 0.35 }
label:has(:focus-visible) { outline: 2px solid var(--ring); outline-offset: 1px }
