.settings {
  display: grid;
  gap: 1.5rem 2.5rem;
  grid-template-columns: repeat(auto-fit, minmax(min(19rem, 100%), 1fr));
}

.plot { margin: 0.6rem 0.75rem 0.75rem 1.75rem }
.curves { height: 17rem }
.band { fill: var(--place); opacity: 0.18 }
.median { fill: none; stroke: var(--place); stroke-width: 2.5; stroke-linejoin: round }

.key { display: flex; align-items: center; gap: 0.5rem; width: 100%; padding: 0.2rem 0 }
.key input { --primary: var(--place); --ring: var(--place); margin: 0; accent-color: var(--place) }
.key span { margin-inline-start: auto; font-size: 0.8rem; font-weight: 400 }
