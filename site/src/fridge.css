.fridge { --gap: 0.25rem; min-width: 0; max-width: 28rem }
.case { fill: light-dark(#eef0ec, #2b2d29); stroke: light-dark(#c5cac1, #4a4e46); stroke-width: 2 }
.feet { stroke: var(--muted-foreground); stroke-width: 12; stroke-linecap: round }

.shelf rect { fill: var(--card) }
.rail { stroke: var(--place); stroke-width: 4; stroke-linecap: round }
text { fill: var(--muted-foreground); font-size: 13px }
.rack text { font-size: 12px }
.shelf .name { fill: var(--foreground); font-size: 14px; font-weight: 600 }
.standing { font-weight: 600 }

[data-standing="in_range"] rect { fill: var(--in-range) }
[data-standing="in_range"] .standing { fill: var(--success) }
:is([data-standing="too_cold"], [data-standing="cold_as_logged"], [data-standing="ruled_out"]) rect { fill: var(--cold-soft) }
:is([data-standing="too_cold"], [data-standing="cold_as_logged"], [data-standing="ruled_out"]) .standing { fill: var(--cold) }
[data-standing="too_warm"] rect { fill: var(--warning-soft) }
[data-standing="too_warm"] .standing { fill: var(--warm) }
