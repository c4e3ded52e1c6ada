.with-aside.welcome { align-items: center; align-content: center; column-gap: 4rem; max-width: 64rem; min-height: 85dvh; margin-inline: auto }
.wordmark { display: flex; align-items: center; gap: 0.5rem; color: var(--primary-text); font-size: 1.125rem; font-weight: 600 }
h1 { font-size: clamp(1.75rem, 4vw, 2.5rem); line-height: 1.15 }
.muted { font-size: 1.0625rem }
