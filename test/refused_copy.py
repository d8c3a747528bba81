#!/usr/bin/env python3
"""Presses Copy link with the clipboard blocked, which Stet's page tests can't do."""
import sys, time

sys.dont_write_bytecode = True
from chromium import Browser, Tab

CARDS = "s1.p1.k1.p2.s2.p3.k2.p4.s3.p5.k3.p6.s4.p7.k4.p8"
LARGEST = CARDS.replace(".", "f.") + "f_" + ".".join(["15-15-10-99n"] * 32)

NOTICES = """[...document.querySelectorAll('[aria-label^=Dismiss]')].map(it => it.parentNode)
    .filter(it => it.textContent.includes("wouldn't copy"))"""


def refuse_copy(tab):
    tab.click("Copy link")
    time.sleep(0.3)
    tab.settle()


def check(tab, width, height):
    boxes = tab.run(NOTICES + """.flatMap(it => [it, it.querySelector('button')])
        .map(it => it.getBoundingClientRect().toJSON())""")
    assert boxes, "there's no notice"
    for box in boxes:
        assert 0 <= box["left"] and box["right"] <= width, (width, height, box)
        assert 0 <= box["top"] and box["bottom"] <= height, (width, height, box)
    tab.press_pointer(boxes[-1]["x"] + 10, boxes[-1]["y"] + 10)
    assert tab.run(NOTICES + ".length") == 0, "the × didn't close it"


with Browser() as browser:
    browser.call("Browser.setPermission", permission={"name": "clipboard-write"}, setting="denied")
    tab = Tab(browser)
    for score in [CARDS + "_", LARGEST]:
        for width in [390, 1280]:
            tab.set_window(width, 800, font=16)
            tab.visit(f"?score={score}&tempo=17")
            refuse_copy(tab)
            check(tab, width, 800)
