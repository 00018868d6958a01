.chart { position: relative }
.chart > svg { display: block; width: 100%; height: 100%; overflow: hidden }
.chart :global(svg *) { vector-effect: non-scaling-stroke }

.vets-range { fill: var(--in-range) }
.rule { stroke: var(--foreground); opacity: 0.07 }
.limit { stroke-dasharray: 5 4 }
.upper { stroke: var(--warm) }
.lower { stroke: var(--cold) }

.degrees, .time-axis span {
  position: absolute;
  color: var(--muted-foreground);
  font-size: 0.75rem;
  white-space: nowrap;
}

.degrees { right: calc(100% + 0.4rem); translate: 0 -50% }
.time-axis { position: relative; height: 1.5rem; container-type: inline-size }
.time-axis span { top: 0.3rem; translate: -50% }

@container (max-width: 36rem) {
  .time-axis:has(:nth-child(6)) span:nth-child(even) { display: none }
}
