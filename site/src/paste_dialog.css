.paste { width: min(42rem, 100vw - 1.5rem); max-width: none }
form { gap: 0.75rem; max-width: none }
form > * { margin: 0 }
.source { --gap: 0.5rem }
.source select { width: auto }
.dial { max-width: 8rem }

textarea {
  field-sizing: fixed;
  width: 100%;
  height: 6.5rem;
  font-family: ui-monospace, monospace;
  white-space: pre;
}

.series {
  display: grid;
  gap: 0.5rem 1rem;
  grid-template-columns: repeat(2, minmax(0, 1fr));
  background: var(--paper);
}

.series p { grid-column: 1 / -1; font-size: 0.8rem }
.confirm { grid-column: 1 / -1 }
.series, .unread { padding: 0.75rem 1rem; border-radius: var(--radius) }
.unread { background: var(--warning-soft); overflow-wrap: anywhere }
.refusal { overflow-wrap: anywhere }
.unread ul { max-height: 14rem; overflow-y: auto }
