@import "stet/look";

/* Newsprint, black squares and an editor's red pencil. Each view has a sheet of its own. */
@palette { color: #23407a; gray: warm; buttons: ink }

:root {
  --radius: 4px;
  --font-heading: "Iowan Old Style", "Palatino Linotype", Charter, Georgia, "Liberation Serif", serif;
  --paper: light-dark(#f8f4ea, #171614);
  --grid: light-dark(#26231e, #9d978a);
  --marker: light-dark(#ffe483, #5a4a12);
  --bar: light-dark(#4a453c, #cfc8b8);
  --soon: light-dark(#c22f1e, #ff8672);
  --rested: light-dark(#1d7044, #6fd19a);
}

html, body { background: var(--paper) }
h1, h2, h3, p { margin: 0 }
h2 { font-family: var(--font-heading) }

.page { max-width: 84rem; margin: 0 auto; padding: 1.25rem 2rem 4rem }

/* These keep the toasts and the focus clear of the bar that has Undo. */
.work-bar ~ * .toasts { --toasts-inset: auto 1rem 5.5rem auto }
html { scroll-padding-bottom: 5.5rem }

.screens { margin-bottom: 1.25rem }

.sheet { border: 1px solid var(--border); border-radius: var(--radius); background: var(--card) }

.panel { width: min(34rem, calc(100vw - 2rem)); max-width: none }
.panel h2 { font-size: 1.4rem }
.panel > p { margin-block: 0.5rem 1rem }

.eyebrow {
  color: var(--muted-foreground);
  font: 650 0.72rem / 1.4 var(--font-sans);
  letter-spacing: 0.08em;
  text-transform: uppercase;
}

[data-blame="team"] { --blame: var(--soon) }
[data-blame="one-setter"] { --blame: light-dark(#26231e, #e9e4d8) }
[data-blame="one-off"] { --blame: light-dark(#b9b09c, #6b665b) }

/* None of these is red, which is kept for what came too soon. */
[data-color="0"] { --setter: light-dark(#2563c9, #6ea8ff) }
[data-color="1"] { --setter: light-dark(#d08a00, #f2b93b) }
[data-color="2"] { --setter: light-dark(#12945f, #45d19a) }
[data-color="3"] { --setter: light-dark(#d457ae, #f291d6) }
[data-color="4"] { --setter: light-dark(#5b3d24, #e3d3bd) }
[data-color="5"] { --setter: light-dark(#1aa5c4, #6fdcf2) }
[data-color="6"] { --setter: light-dark(#7a3fc9, #b78cff) }
[data-color="7"] { --setter: light-dark(#7f8a14, #bcc94a) }

.swatch {
  display: inline-block;
  flex: none;
  width: 0.7em;
  height: 0.7em;
  border-radius: 50%;
  background: var(--setter);
}

@media (max-width: 640px) {
  .page { padding: 1rem 1rem 3rem }
}

@media (prefers-reduced-motion: reduce) {
  * { transition: none !important }
}

/* The issue chart and the timeline's rows share these columns, so that their issues line up. */
.along-issues {
  display: grid;
  grid-template-columns: 12rem minmax(0, 1fr) 8.6rem;
  align-items: center;
  column-gap: 0.75rem;
  padding-inline: 1rem;
}

@media (max-width: 760px) {
  .along-issues { grid-template-columns: minmax(0, 1fr) auto; padding: 0.4rem 0.75rem 0 }
  .along-issues > :nth-child(2) { grid-area: 2 / 1 / auto / -1 }
}
