.ruler, .bars { display: grid; grid-template-columns: repeat(var(--days), minmax(0, 1fr)) }
.ruler { font-size: 0.75rem; line-height: 1.3; text-align: center }
.ruler small { display: block; color: inherit; font-size: 0.625rem }
.today { border-radius: 4px; background: var(--primary); color: var(--primary-foreground) }

/* The grid gives a bar a line of its own if it would overlap another. */
.bars { grid-auto-flow: dense; row-gap: 3px; max-width: none; margin: 0; padding: 0; list-style: none }
li { display: flex; min-width: 0; max-width: none; margin: 0 }
.bar { display: flex; flex: 1; align-items: center; justify-content: start; gap: 0.25rem; min-width: 0; height: auto; min-height: 1.75rem; padding: 0 0.25rem; overflow: hidden; border: 1px solid var(--ink); border-radius: 4px; background: color-mix(in srgb, var(--ink) 12%, var(--background)); color: var(--ink); font-size: 0.75rem; font-weight: 500; text-align: start; text-decoration: none }
.bar :global(svg) { flex: none }
:is(a, button).bar:hover span { text-decoration: underline }

.bar-offer { --ink: light-dark(#855400, #f0c060) }
.bar-offer .bar { border-style: dashed }
.bar-firm { --ink: light-dark(#17703c, #6fd398) }
.bar-firm .bar { background: var(--ink); color: var(--background) }
.bar-charter { --ink: light-dark(#1560a8, #7db8f0) }
.bar-yard { --ink: var(--foreground) }
.bar-yard .bar { border-style: dotted; border-radius: 0 }

.bars, .legend { --hatching: repeating-linear-gradient(135deg, var(--muted-foreground) 0 1px, transparent 1px 5px) }
.cleaning { align-items: center; gap: 0.25rem; font-size: 0.75rem }
.cleaning::before { content: ""; width: 1.25rem; height: 1rem; background: var(--hatching) }

@media (min-width: 56.001rem) {
  .bars { min-height: 2.5rem; padding-block: 0.375rem; background: linear-gradient(to right, var(--border) 1px, transparent 1px) 0 0 / calc(100% / var(--days)) }
  .bars.laid-up { background-color: var(--muted) }
  .bars li { grid-column: var(--first) / span var(--length); contain: inline-size }
  .bars .bar { min-width: 1.375rem }
  .nothing { display: none }
  .bar span { overflow: hidden; text-overflow: ellipsis; white-space: nowrap }
  .is-cleaned::after { content: ""; flex: 0 1 calc(100% / var(--length)); margin-block: 0.375rem; background: var(--hatching) }
  .only-cleaning::after { display: none }
  .only-cleaning .bar { border: 0; background: var(--hatching); color: transparent }
}

/* A day is too narrow to tap on a phone, so the bars become a list. */
@media (max-width: 56rem) {
  .ruler, .cleaning { display: none }
  .bars { grid-template-columns: minmax(0, 1fr) }
  .bars .bar { min-height: 2.75rem; padding: 0.25rem 0.5rem; gap: 0.5rem; font-size: 0.875rem; white-space: normal; overflow-wrap: anywhere }
}
