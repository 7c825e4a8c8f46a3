#!/usr/bin/env python3
"""Opens 48,000 rows in the built page, and checks that a press doesn't animate thousands of things.

A browser takes seconds over that many animations. They're counted and not timed, so that a slow
machine gives the same answer. A page test can't see them, so this talks to Chromium itself.
"""
import json, random, sys

import chromium

ISSUES, ROWS_PER_ISSUE = 96, 500

# Each issue's bar has two parts that may slide, and the other charts have a few dozen.
MOST_ANIMATIONS = 2 * ISSUES + 200

# These are the beginnings of labels, with one for each kind of control that redraws the page.
PRESSES = [
    "Maja", "Maja", "4 letters", "Mini", "Issue 40:", "Clear filters", "Show 15 more", "Clues", "Olle",
    "About", "Close", "Coming issues", "Keep out", "Issue 97", "Repeats so far",
]


def archive():
    rng = random.Random(1)
    words = ["".join(rng.choices("AEGIKLNORSTÅÄÖ", k=rng.randint(2, 10))) for _ in range(15000)]
    weights = [1 / (rank + 10) for rank in range(len(words))]
    rows = ["issue,setter,puzzle,answer,clue,draft"]
    for issue in range(1, ISSUES + 1):
        for word in rng.choices(words, weights, k=ROWS_PER_ISSUE):
            setter, puzzle = rng.choice(["Maja", "Olle", "Siv"]), rng.choice(["Mini", "Maxi"])
            rows.append(f"{issue},{setter},{puzzle},{word},Om {word},{'yes' * (issue == ISSUES)}")
    return "\n".join(rows)


def count_animations(tab, label):
    return tab.run("""(async label => {
      let count = 0
      document.ontransitionrun = document.onanimationstart = () => { count += 1 }
      Array.from(document.querySelectorAll("button, [role=tab]"))
        .find(it => (it.ariaLabel || it.textContent).startsWith(label))
        .click()
      for (let frame = 0; frame < 3; frame++) await new Promise(requestAnimationFrame)
      return count
    })(%s)""" % json.dumps(label))


def check(tab, address):
    tab.visit(address, "Krysslyktan")
    saved = json.dumps({"name": "large.csv", "text": archive()}, ensure_ascii=False)
    tab.run(f"localStorage.setItem('archive', {json.dumps(saved)})")
    tab.visit(address, f"large.csv · issues 1–{ISSUES - 1}")
    counts = [(label, count_animations(tab, label)) for label in PRESSES]
    if not counts[0][1]:
        sys.exit("The charts' own animations weren't seen, so nothing was checked.")
    if bad := [(label, count) for label, count in counts if count is None or count > MOST_ANIMATIONS]:
        sys.exit(f"These presses failed, or started over {MOST_ANIMATIONS} animations: {bad}")


chromium.run(check)
