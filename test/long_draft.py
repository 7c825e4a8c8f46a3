#!/usr/bin/env python3
"""Works on an issue of 800 answers in an archive of 40,000, and checks that the list stays in place.

It prints how long each step takes beside opening the file, but no time fails it, since a busy
machine can make any step slow.
"""
import json, sys

import archives, chromium

ISSUES, ROWS_PER_ISSUE = 50, 800
WINDOWS = [(1280, 800), (390, 800)]

HELPERS = chromium.HELPERS + """
  // Takes a step on a row far down a list. Gives its time, and how many rows' heights the text in
  // the row above has moved in the window.
  async function step(selector, label) {
    const rows = all(selector), [above, row] = rows.slice(0.7 * rows.length)
    for (let frame = 0; frame < 10; frame++) {
      row.scrollIntoView({block: "center"})
      await drawn()
    }

    const {top, height} = above.getBoundingClientRect(), text = above.textContent
    const before = localStorage.archive
    let time = await press(label, label == "Undo" ? document : row)
    if (label == "Change") {
      const clue = all("dialog input")[1]
      clue.value += " igen"
      clue.dispatchEvent(new Event("input", {bubbles: true}))
      time = await press("Save")
    }

    for (let frame = 0; frame < 10; frame++) await drawn()
    const moves = all(selector).filter(it => it.textContent == text)
      .map(it => Math.abs(it.getBoundingClientRect().top - top) / height)
    return localStorage.archive == before ? null : JSON.stringify([time, Math.min(999, ...moves)])
  }
"""

LISTS = [
    ("Draft", ".puzzle tbody tr", ["Change", "Remove", "Undo"]),
    ("Warnings", "[aria-label='Recycled clues'] .to-change li", ["Let stand", "Undo", "Change", "Remove"]),
]


def check(tab, address):
    text, bad = archives.large(ISSUES, ROWS_PER_ISSUE, clues_per_word=9), []
    for width, height in WINDOWS:
        tab.call("Emulation.setDeviceMetricsOverride", width=width, height=height, deviceScaleFactor=1,
                 mobile=width < 640)
        tab.forget(address)
        tab.visit(address, "Krysslyktan")
        tab.run(HELPERS)
        tab.run("press('Coming issues')")
        print(f"{width} wide: opening took {tab.open_file('long.csv', text)} ms")
        for part, selector, labels in LISTS:
            tab.run(f"press('{part}')")
            for label in labels:
                done = tab.run(f"step({json.dumps(selector)}, '{label}')")
                time, moved = json.loads(done or sys.exit(f"{label} in {part} changed nothing."))
                print(f"  {label} in {part} took {time} ms, and the list moved by {moved:.1f} rows")

                # A warning above may come or go with the change.
                if moved > 1.5:
                    bad.append((width, part, label, moved))
    if bad:
        sys.exit(f"The list lost its place at these widths and steps, by this many rows: {bad}")


chromium.run(check)
