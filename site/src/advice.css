.advice { --gap: 0.7rem }
h2 { font-size: clamp(1.75rem, 4.5vw, 2.6rem); line-height: 1.1 }
.reason { max-width: 40rem; font-size: 1.05rem }

.eyebrow {
  font-size: 0.8rem;
  font-weight: 650;
  letter-spacing: 0.08em;
  text-transform: uppercase;
}

.figures { display: flex; gap: clamp(0.75rem, 4vw, 2.5rem); margin: 0.4rem 0 }
.figures div { display: flex; flex-direction: column-reverse; justify-content: flex-end }
dt { color: var(--muted-foreground); font-size: 0.85rem; font-weight: 400 }
dd { margin: 0; font-size: clamp(1.2rem, 4vw, 1.75rem); font-weight: 600; white-space: nowrap }

.aside { display: flex; gap: 0.5rem; color: var(--muted-foreground) }
.aside :global(svg) { flex: none; margin-top: 0.15em }
