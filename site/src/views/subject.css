.squares {
  position: relative;
  display: inline-flex;
  max-width: 100%;
  padding: 0 0 var(--rule, 1px) var(--rule, 1px);
  vertical-align: middle;
}

.square {
  display: grid;
  place-items: center;
  width: var(--square, 1.3rem);
  min-width: 0;
  height: var(--square, 1.3rem);
  margin: 0 0 calc(-1 * var(--rule, 1px)) calc(-1 * var(--rule, 1px));
  border: var(--rule, 1px) solid var(--grid);
  background: var(--square-fill, var(--card));
  color: var(--foreground);
  font: 650 calc(var(--square, 1.3rem) * 0.58) / 1 var(--font-sans);
}

.square::before { content: attr(data-letter) }

.phrase { font-family: var(--font-heading); font-weight: 600; overflow-wrap: anywhere }
.clue { font-style: italic }

.subject {
  display: inline-block;
  width: auto;
  max-width: 100%;
  min-height: 0;
  padding: 0;
  border-radius: 0;
  background: none;
  font-size: inherit;
  text-align: start;
  white-space: normal;
}

.subject:hover { --square-fill: var(--marker) }
.subject:hover .phrase { background: var(--marker) }
