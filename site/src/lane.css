.lane + .lane { margin-top: 0.75rem }
.readings { height: 9rem }

.heading { display: flex; align-items: baseline; gap: 1rem; height: 1.5rem; white-space: nowrap }
h3 { flex: none; max-width: 40%; overflow: hidden; text-overflow: ellipsis }

.strip { position: relative; height: 1.35rem }

.stint {
  position: absolute;
  overflow: hidden;
  height: 100%;
  border-left: 2px solid var(--place);
  background: color-mix(in srgb, var(--place) 16%, var(--card));
  font-size: 0.75rem;
  line-height: 1.35rem;
  text-indent: 0.4rem;
  text-overflow: ellipsis;
  white-space: nowrap;
}

.trace, .too-cold { fill: none; stroke-linecap: round; stroke-linejoin: round }
.trace { stroke: var(--place); stroke-width: var(--line-width, 1) }
.too-cold { stroke: var(--cold); stroke-width: calc(var(--line-width, 1) * 3.5) }
.cycles { fill: var(--place); fill-opacity: 0.55; stroke: var(--card); stroke-width: var(--line-width, 1) }
.pointer { stroke: var(--foreground); opacity: 0.6 }
.spikes { fill: var(--door-shade) }
.settling { fill: var(--settling-shade) }
.left-out { fill: var(--left-out-shade) }

.readout { overflow: hidden; font-variant-numeric: tabular-nums; text-overflow: ellipsis; text-wrap: nowrap }
.readout b { margin-right: 0.3rem; color: var(--foreground) }

@media (max-width: 36rem) {
  .heading { align-items: end; height: 2.4rem }
  .heading.corrected { height: 3.5rem }
  .readout { font-size: 0.8rem; line-height: 1.1rem; text-wrap: wrap }
}
