#!/usr/bin/env python3
"""Opens 48,000 rows in the built page, and checks that a press doesn't animate thousands of things.

A browser takes seconds over that many animations. They're counted and not timed, so that a slow
machine gives the same answer. A page test can't see them, so this talks to Chromium itself.
"""
import json, sys

import archives, chromium

ISSUES, ROWS_PER_ISSUE = 96, 500

# Each issue's bar has two parts that may slide, and the other charts have a few dozen.
MOST_ANIMATIONS = 2 * ISSUES + 200

# These are the beginnings of labels, with one for each kind of control that redraws the page.
PRESSES = [
    "Maja", "Maja", "4 letters", "Mini", "Issue 40:", "Clear filters", "Show 15 more", "Clues", "Olle",
    "About", "Close", "Coming issues", "Keep out", "Issue 97", "Repeats so far",
]

HELPERS = chromium.HELPERS + """
  async function countAnimations(label) {
    let count = 0
    document.ontransitionrun = document.onanimationstart = () => { count += 1 }
    button(label).click()
    for (let frame = 0; frame < 3; frame++) await new Promise(requestAnimationFrame)
    return count
  }
"""


def count_animations(tab, label):
    return tab.run(f"countAnimations({json.dumps(label)})")


def check(tab, address):
    tab.visit(address, "Krysslyktan")
    tab.save_archive("large.csv", archives.large(ISSUES, ROWS_PER_ISSUE, clues_per_word=1))
    tab.visit(address, f"large.csv · issues 1–{ISSUES - 1}")
    tab.run(HELPERS)
    counts = [(label, count_animations(tab, label)) for label in PRESSES]
    if not counts[0][1]:
        sys.exit("The charts' own animations weren't seen, so nothing was checked.")
    if bad := [(label, count) for label, count in counts if count is None or count > MOST_ANIMATIONS]:
        sys.exit(f"These presses failed, or started over {MOST_ANIMATIONS} animations: {bad}")


chromium.run(check)
