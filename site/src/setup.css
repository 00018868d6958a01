li { align-items: center }
.item { flex: 1; min-width: 0; overflow-wrap: anywhere }
input, select { flex: none; width: 10rem }
