@import "stet/look";

/* Newsprint, black squares and an editor's red pencil. Each view has a sheet of its own. */
@palette { color: #23407a; gray: warm; buttons: ink }

:root {
  --radius: 4px;
  --font-heading: "Iowan Old Style", "Palatino Linotype", Charter, Georgia, "Liberation Serif", serif;
  --paper: light-dark(#f8f4ea, #171614);
  --grid: light-dark(#26231e, #9d978a);
  --marker: light-dark(#ffe483, #5a4a12);
  --soon: light-dark(#c22f1e, #ff8672);
  --rested: light-dark(#1d7044, #6fd19a);
}

body { background: var(--paper) }

.page { max-width: 84rem; margin: 0 auto; padding: 1.25rem 2rem 4rem }

.masthead { display: flex; flex-wrap: wrap; align-items: center; gap: 0.75rem 1rem }
.masthead h1 { font-size: 1.75rem; font-weight: 700; letter-spacing: -0.01em }

.eyebrow {
  color: var(--muted-foreground);
  font: 650 0.72rem / 1.4 var(--font-sans);
  letter-spacing: 0.08em;
  text-transform: uppercase;
}

[data-blame="team"] { --blame: var(--soon) }
[data-blame="one-setter"] { --blame: light-dark(#26231e, #e9e4d8) }
[data-blame="one-off"] { --blame: light-dark(#b9b09c, #6b665b) }

@media (max-width: 640px) {
  .page { padding: 1rem 1rem 3rem }
  .masthead h1 { font-size: 1.4rem }
}

@media (prefers-reduced-motion: reduce) {
  * { transition: none !important }
}
