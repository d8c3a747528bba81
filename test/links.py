#!/usr/bin/env python3
"""Opens three links at the same moment in real tabs, each of which has a process of its own."""
import sys, time

sys.dont_write_bytecode = True
from chromium import Browser, Tab

LINKS = {"s1.k1_": "Strike 1, Counter 1", "p1.w1_": "Pat 1, Splash 1", "c1.s1_": "Call 1, Strike 1"}
OWN = "Strike 1, Pat 1, Call 1, Strike 2, Splash 1, Pat 2"


def texts(tab, selector):
    tab.settle()
    return tab.run(f"[...document.querySelectorAll('{selector}')].map(it => it.textContent.trim())")


def every_score(tab):
    scores = [", ".join(texts(tab, ".action strong"))]
    tab.click("Rhythms")
    for choice in [it for it in texts(tab, "[role=menuitem]") if it.startswith("Earlier")]:
        tab.click(choice)
        scores.append(", ".join(texts(tab, ".action strong")))
        tab.click("Rhythms")
        tab.settle()
    return scores


for _ in range(10):
    with Browser() as browser:
        own = Tab(browser)
        own.visit()
        own.click("Add Pat")
        tabs = [Tab(browser) for _ in LINKS]
        for tab, score in zip(tabs, LINKS):
            browser.send("Page.navigate", tab.session, url=f"{browser.url}?score={score}&tempo=12")
        for tab in tabs:
            tab.wait_until_open()

        # The tabs hear of each other's saves a moment late.
        time.sleep(1)
        tabs[-1].visit()
        board, *earlier = every_score(tabs[-1])
        assert board != OWN and sorted([board, *earlier]) == sorted([OWN, *LINKS.values()]), earlier
