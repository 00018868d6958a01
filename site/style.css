@import "stet/look";

@palette { color: #3f6b45; gray: warm }

:root {
  --radius: 10px;
  --font-heading: "Iowan Old Style", "Palatino Linotype", Charter, Georgia, serif;
  --paper: light-dark(#f6f3ea, #0e0f0c);
  --in-range: light-dark(#e7f1df, #222e21);
  --cold: light-dark(#1456d8, #86b4ff);
  --cold-soft: light-dark(#dfeaff, #1c2a45);
  --door-shade: light-dark(#f0913a55, #f0913a48);
  --settling-shade: light-dark(#00000016, #ffffff1c);
  --left-out-shade: light-dark(#00000033, #ffffff3a);
  --warm: light-dark(#b9480b, #ffa268);
}

html, body { background: var(--paper) }
main.flow { max-width: 76rem; display: grid; grid-template-columns: minmax(0, 1fr); gap: 1.25rem }
main.flow > :not(dialog, [popover]) { max-width: none; margin: 0 }
h1 { font-size: clamp(1.35rem, 4vw, 1.75rem) }
h2 { font-family: var(--font-heading); font-size: 1.5rem }

section.card {
  min-width: 0;
  padding: clamp(1rem, 2.5vw, 1.75rem);
}

section.card > header {
  display: flex;
  flex-wrap: wrap;
  align-items: center;
  justify-content: space-between;
  gap: 0.75rem;
}

/* The look's gray button is lost on the paper color that the forms have. */
section form button { border: 1px solid var(--input); background: var(--card) }
section form button:hover { background: var(--accent) }

.overview { display: grid; gap: 1.5rem 3rem; grid-template-columns: minmax(0, 1fr) }
.notes { display: grid; gap: 1.25rem; grid-template-columns: minmax(0, 1fr) }

@media (min-width: 56rem) {
  .notes { grid-template-columns: 24rem minmax(0, 1fr) }
  .overview { grid-template-columns: minmax(0, 1fr) 25rem }
}

.masthead { display: flex; flex: 1 1 22rem; align-items: center; gap: 0.9rem }
.masthead > svg { flex: none; width: 3.75rem; height: auto }

/* Each shelf has one color everywhere on the page. */
[data-place="top"] { --place: light-dark(#b87a00, #edb940) }
[data-place="upper"] { --place: light-dark(#8a5a3c, #d2a384) }
[data-place="middle"] { --place: light-dark(#12806e, #4cc9b1) }
[data-place="lower"] { --place: light-dark(#64801a, #aecb58) }
[data-place="bottom"] { --place: light-dark(#6b52c4, #ad9bf5) }
[data-place="drawer"] { --place: light-dark(#2f7fae, #70bde8) }
[data-place="door"] { --place: light-dark(#c0447c, #f28bb8) }
[data-place="outside"], [data-place="left-out"] { --place: var(--muted-foreground) }

.place { white-space: nowrap }

.place::before {
  content: "";
  display: inline-block;
  width: 0.65em;
  height: 0.65em;
  margin-inline-end: 0.45em;
  border-radius: 50%;
  background: var(--place);
}

/* The look gives icons their size, and a drawing isn't one. */
svg.drawing { display: block; width: 100%; height: auto }

@media print {
  body { print-color-adjust: exact }
  section.card { break-inside: avoid }
}
