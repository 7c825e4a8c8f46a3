#!/usr/bin/env python3
"""Kills the browser five seconds after three pastes, and checks that they're still there.

A page test can only act out a crash. This shows what Chromium really has on disk by then.
"""
import sys, time

import chromium

SHORT = """issue;setter;puzzle;answer;clue;picture;draft
1;Maja;Mini;EMÅN;Liten flod;;
1;Maja;Mini;ÄLG;;Älg;
"""

LARGE = SHORT + "".join(f"1;Maja;Mini;ORD{k};Ledtråd nummer {k};;\n" for k in range(40000))

HELPERS = chromium.HELPERS + """
  async function paste(text) {
    await press("Paste a puzzle")
    all("dialog input, dialog textarea").forEach((field, at) => {
      field.value = ["Maja", "Mini", text][at]
      field.dispatchEvent(new Event("input", {bubbles: true}))
    })

    return await press("Add to the draft")
  }
"""


def open_coming_issues(tab, address):
    tab.visit(address, "Coming issues")
    tab.run(HELPERS)
    tab.run("press('Coming issues')")


def check_full_disk(tab, address):
    """The browser still takes a text, which it holds in memory, but no file."""
    origin = address.rstrip("/")
    tab.call("Storage.overrideQuotaForOrigin", origin=origin, quotaSize=100_000)
    open_coming_issues(tab, address)
    tab.open_file("large.csv", LARGE)
    time.sleep(5)
    if "isn't saved" not in tab.run("document.body.innerText"):
        sys.exit("The file couldn't be put on disk, and the page didn't say so.")
    tab.call("Storage.overrideQuotaForOrigin", origin=origin)


def check(tab, address):
    check_full_disk(tab, address)
    bad = []
    for name, text in [("large.csv", LARGE), ("short.csv", SHORT)]:
        tab.forget(address)
        open_coming_issues(tab, address)
        tab.open_file(name, text)

        # The browser saves once at about this time, and then not for a minute or more.
        time.sleep(6)
        times = [tab.run(f"paste('{answer}')") for answer in ["ORRE", "TRANA", "KORP"]]
        print(f"The pastes into {name} took {times} ms")
        time.sleep(5)
        tab.kill()

        tab.start()
        open_coming_issues(tab, address)
        shown = tab.run("document.body.innerText")
        wanted = [name, "3 answers drafted", "Changes not downloaded"]
        bad += [(name, it) for it in wanted if it not in shown]
    if bad:
        sys.exit(f"After a crash with these files open, the page didn't show these: {bad}")


chromium.run(check)
