.checking { width: min(34rem, 100vw - 1.5rem); max-width: none; overflow-wrap: anywhere }
form { gap: 0.75rem; max-width: none }
form > * { margin: 0 }
.input { max-width: 8rem }
input, select { width: 100%; min-width: 0 }
.times { display: grid; gap: 0.75rem; grid-template-columns: repeat(auto-fit, minmax(12.5rem, 1fr)) }
