.lane + .lane { margin-top: 0.75rem }
.readings { height: 9rem }

.heading { display: flex; justify-content: space-between; gap: 1rem; height: 1.5rem; white-space: nowrap }
h3 { overflow: hidden; text-overflow: ellipsis }

.strip { position: relative; height: 1.35rem }

.stretch {
  position: absolute;
  overflow: hidden;
  height: 100%;
  border-left: 2px solid var(--place);
  background: color-mix(in srgb, var(--place) 16%, var(--card));
  font-size: 0.75rem;
  line-height: 1.35rem;
  text-indent: 0.4rem;
  text-overflow: ellipsis;
  white-space: nowrap;
}

.trace, .too-cold { fill: none; stroke-linecap: round; stroke-linejoin: round }
.trace { stroke: var(--place); stroke-width: var(--line-width, 1) }
.too-cold { stroke: var(--cold); stroke-width: calc(var(--line-width, 1) * 3.5) }
.cycles { fill: var(--place); fill-opacity: 0.55; stroke: var(--card); stroke-width: var(--line-width, 1) }
.spikes { fill: var(--door-shade) }
.settling { fill: var(--settling-shade) }
