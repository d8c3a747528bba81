#!/usr/bin/env python3
"""Presses Copy link with the clipboard blocked, which Stet's page tests can't do."""
import itertools, sys, time

sys.dont_write_bytecode = True
from chromium import Browser, Tab

CARDS = "s1.p1.k1.p2.s2.p3.k2.p4.s3.p5.k3.p6.s4.p7.k4.p8"
LARGEST = CARDS.replace(".", "f.") + "f_" + ".".join(["15-15-10-99n"] * 32)

NOTICES = """[...document.querySelectorAll('[aria-label^=Dismiss]')].map(it => it.parentNode)
    .filter(it => it.textContent.includes("wouldn't copy"))"""
LINKS = NOTICES + ".map(it => it.querySelector('[aria-label=Link]').textContent)"


def refuse_copy(tab):
    tab.click("Copy link")
    tab.wait_until(NOTICES + ".length")
    tab.settle()


def select_link(tab):
    """Selects it with a triple click on its first letter, and returns what's then selected."""
    x, y = tab.run(f"""(() => {{
        const texts = document.createTreeWalker({NOTICES}.at(-1), NodeFilter.SHOW_TEXT), letter = new Range();
        while (!texts.nextNode().data.includes("http"));
        letter.setStart(texts.currentNode, texts.currentNode.data.indexOf("http"));
        letter.setEnd(letter.startContainer, letter.startOffset + 1);
        return (it => [it.x + it.width / 2, it.y + it.height / 2])(letter.getBoundingClientRect());
    }})()""")
    for count in [1, 2, 3]:
        tab.press_pointer(x, y, count)
    return tab.run("getSelection().toString()")


def press_tab(tab):
    for step in ["keyDown", "keyUp"]:
        tab.call("Input.dispatchKeyEvent", type=step, key="Tab", code="Tab", windowsVirtualKeyCode=9)
    tab.settle()


def check(tab, width, height, link):
    boxes = tab.run(NOTICES + """.flatMap(it => [it, it.querySelector('button')])
        .map(it => it.getBoundingClientRect().toJSON())""")
    assert boxes, "the notice has gone"
    for box in boxes:
        assert 0 <= box["left"] and box["right"] <= width, (width, height, box)
        assert 0 <= box["top"] and box["bottom"] <= height, (width, height, box)
    assert select_link(tab) == link, (width, height, select_link(tab))
    tab.press_pointer(boxes[-1]["x"] + 10, boxes[-1]["y"] + 10)
    assert tab.run(NOTICES + ".length") == 0, "the × didn't close it"


with Browser() as browser:
    browser.call("Browser.setPermission", permission={"name": "clipboard-write"}, setting="denied")
    tab = Tab(browser)
    windows = [(320, 480), (390, 800), (844, 390), (1280, 800)]
    for score, (width, height), font in itertools.product(["s1_", CARDS + "_", LARGEST], windows, [16, 24]):
        query = f"?score={score}&tempo=17"
        tab.set_window(width, height, font)
        tab.visit(query)

        # Someone who's refused is likely to try again.
        for _ in range(3):
            refuse_copy(tab)
        check(tab, width, height, browser.url + query)

    refuse_copy(tab)
    time.sleep(6)
    check(tab, width, height, browser.url + query)

    # The one notice keeps its link through an edit, until Copy link is pressed again.
    first, second = (f"{browser.url}?score={score}&tempo=12" for score in ["s1.p1_", "s1.p1.c1_"])
    tab.visit(first.removeprefix(browser.url))
    refuse_copy(tab)
    tab.click("Add Call")
    tab.settle()
    assert tab.run(LINKS) == [first]
    tab.click("Copy link")
    tab.wait_until(f"{LINKS}.join() == '{second}'")
    tab.run("document.querySelector('[aria-label=\"Copy link\"]').focus()")
    for _ in range(2):
        press_tab(tab)
    assert tab.run("getSelection().toString()") == second
