#!/usr/bin/env python3
"""Checks that the page's background reaches the bottom of the window.

A page test can't see a pixel's color, so this has Chromium take pictures of single pixels.
"""
import json, sys

import chromium

SHORT = {"name": "short.csv", "text": "issue,setter,puzzle,answer\n1,Siv,Mini,OS"}


def pixel(tab, x, y):
    clip = {"x": x, "y": y, "width": 1, "height": 1, "scale": 1}
    return tab.call("Page.captureScreenshot", clip=clip)["data"]


def check(tab, address):
    tab.visit(address, "Krysslyktan")
    tab.run(f"localStorage.setItem('archive', {json.dumps(json.dumps(SHORT))})")
    tab.visit(address, "short.csv")
    tab.call("Emulation.setDeviceMetricsOverride", width=1280, height=1600, deviceScaleFactor=1, mobile=False)
    if pixel(tab, 0, 0) != pixel(tab, 0, 1599):
        sys.exit("The background stops before the bottom of the window.")


chromium.run(check)
