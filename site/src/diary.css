li { align-items: center; padding-block: 0.25rem }

.note {
  display: flex;
  flex: 1;
  flex-wrap: wrap;
  justify-content: space-between;
  gap: 0 1rem;
  min-width: 0;
  overflow-wrap: anywhere;
}

/* The look would cut off a stretch's two times, or the warning after them, on a phone. */
.note small { white-space: normal }

form {
  display: grid;
  gap: 0.75rem;
  grid-template-columns: repeat(auto-fit, minmax(12.5rem, 1fr));
  max-width: none;
  padding: 1rem;
  border-radius: var(--radius);
  background: var(--paper);
}

input, select { width: 100%; min-width: 0 }
.last { grid-column: 1 / -1 }
