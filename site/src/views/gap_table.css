.link { justify-self: start; font-size: 0.85rem }

/* A whole clue may head a column. */
.numbers :global(thead *) { white-space: normal }
