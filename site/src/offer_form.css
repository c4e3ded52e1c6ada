.options { display: grid; grid-template-columns: repeat(auto-fill, minmax(min(15rem, 100%), 1fr)); gap: 0.5rem; width: 100%; max-height: 17rem; overflow-y: auto }
label { width: auto; padding: 0.625rem 0.75rem; border: 1px solid var(--border); border-radius: var(--radius); cursor: pointer }
label:has(:checked) { border-color: var(--primary); background: color-mix(in srgb, var(--primary) 8%, transparent) }
small { display: block; color: var(--muted-foreground) }
