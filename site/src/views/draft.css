.draft { display: grid; grid-template-columns: minmax(0, 1fr); gap: 1rem; outline: none }

.puzzle { padding-inline: 1rem; --row-background: var(--card) }

/* A browser restyles the whole page as a dialog opens or closes, but skips these while out of sight. */
.long .puzzle { content-visibility: auto }

header { display: flex; flex-wrap: wrap; align-items: center; gap: 0.25rem 0.75rem; padding-top: 0.6rem }
h2 { min-width: 0; font-size: 1.25rem; font-weight: 700; overflow-wrap: anywhere }
header :global(button) { margin-inline-start: auto }
header small { color: var(--muted-foreground) }

.puzzle :global(table) { table-layout: fixed }
.answer, .clue, .picture { white-space: normal; overflow-wrap: anywhere }
.answer > [lang] { font-weight: 650 }

/* On a phone each row is a card, which has no need of an empty clue or picture. */
@media (max-width: 640px) {
  .puzzle :global(td:has([lang]:empty)) { display: none }
}
