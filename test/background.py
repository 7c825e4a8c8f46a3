#!/usr/bin/env python3
"""Checks that the page's background fills the window, on both screens and in light and dark.

A page test can't see a pixel's color, so this has Chromium take pictures of single pixels.
"""
import itertools, sys

import chromium

SHORT = "issue,setter,puzzle,answer\n1,Siv,Mini,OS"
WINDOWS = [(390, 2400), (1280, 1600), (2560, 1440)]


def pixel(tab, x, y):
    clip = {"x": x, "y": y, "width": 1, "height": 1, "scale": 1}
    return tab.call("Page.captureScreenshot", clip=clip)["data"]


def check(tab, address):
    tab.visit(address, "Krysslyktan")
    tab.save_archive("short.csv", SHORT)
    tab.visit(address, "short.csv")
    papers, bad = set(), []
    for scheme, screen, (width, height) in itertools.product(["light", "dark"], [0, 1], WINDOWS):
        tab.call("Emulation.setEmulatedMedia", features=[{"name": "prefers-color-scheme", "value": scheme}])
        tab.call("Emulation.setDeviceMetricsOverride", width=width, height=height, deviceScaleFactor=1,
                 mobile=False)
        tab.run(f"document.querySelectorAll('.screens [role=tab]')[{screen}].click()")
        corners = {pixel(tab, x, y) for x in (0, width - 1) for y in (0, height - 1)}
        papers |= corners
        if len(corners) > 1:
            bad.append((scheme, screen, width))
    if bad:
        sys.exit(f"The window's corners differ in color for these schemes, screens and widths: {bad}")
    if len(papers) != 2:
        sys.exit(f"There should be one color for light and one for dark, but there were {len(papers)}.")


chromium.run(check)
