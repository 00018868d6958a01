li { align-items: center }
.check { flex: 1; min-width: 0; overflow-wrap: anywhere }
b { margin-inline-start: 0.4rem; white-space: nowrap }
