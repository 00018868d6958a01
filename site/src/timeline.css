.lanes { position: relative; margin: 0 0.75rem 0 1.75rem }
.close { --line-width: 2 }
.caption { display: flex; flex-wrap: wrap; justify-content: space-between; font-size: 0.8rem }
.in-view { color: var(--foreground); font-weight: 600 }

.legend {
  display: flex;
  flex-wrap: wrap;
  gap: 0.3rem 1.25rem;
  padding: 0;
  color: var(--muted-foreground);
  font-size: 0.8rem;
}

.legend li { display: flex; align-items: center; gap: 0.4rem; margin: 0 }
.legend li::before { content: ""; width: 1rem; height: 0.8rem }
.for-range::before { border-block: 1px dashed var(--warm); border-bottom-color: var(--cold); background: var(--in-range) }
.for-door::before { background: var(--door-shade) }
.for-settling::before { background: var(--settling-shade) }
.for-left-out::before { background: var(--left-out-shade) }
.legend .for-cycle::before { height: 0.4rem; background: var(--muted-foreground) }
.legend .for-cold::before { width: 0.5rem; height: 0.5rem; border-radius: 50%; background: var(--cold) }
