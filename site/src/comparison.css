.reach { position: relative; min-width: 11rem; height: 1.5rem }
.reach > div { position: absolute }

.allowed {
  height: 100%;
  border-left: 1px dashed var(--cold);
  border-right: 1px dashed var(--warm);
  background: var(--in-range);
}

.measured { top: 0.5rem; min-width: 3px; height: 0.5rem; border-radius: 2px; background: var(--place) }
.badge.cold { background: var(--cold-soft); color: var(--cold) }
.excuse, .remark { display: block }
.remark { max-width: 10rem; white-space: normal }
