.range {
  gap: 0.6rem;
  max-width: none;
  margin-top: auto;
  padding: 1rem 1.25rem;
  border-radius: var(--radius);
  background: var(--paper);
}

.row { align-items: end }
label { flex: 0 0 6.5rem }
input { width: 100%; min-width: 0 }
