#!/usr/bin/env python3
"""Looks at the board in the browser's larger fonts, which Stet's page tests can't choose."""
import itertools, sys

sys.dont_write_bytecode = True
from chromium import Browser, Tab

FOURTEEN = "s1.p1.k1.p2.s2.p3.k2.p4.s3.p5.k3.p6.s4.p7_"
COUNTERS = ".".join(f"k{number}" for number in range(1, 17)) + "_"
FIVE_WAITS = "s1.p1.k1.p2.s2.p3_" + ".".join(f"{at}-{at + 1}-10-12" for at in range(5))


def boxes(tab, selector):
    return tab.run(f"""[...document.querySelectorAll('{selector}')]
        .map(it => ({{ ...it.getBoundingClientRect().toJSON(), text: it.textContent,
                       font: parseFloat(getComputedStyle(it).fontSize) }}))""")


def overlap(a, b):
    return a["left"] < b["right"] and b["left"] < a["right"] and a["top"] < b["bottom"] and b["top"] < a["bottom"]


def lies_within(box, frame):
    return (frame["left"] <= box["left"] and box["right"] <= frame["right"]
            and frame["top"] <= box["top"] and box["bottom"] <= frame["bottom"])


def check(tab, width, font):
    """Returns the size of each name and tick."""
    tab.set_window(width, 800, font)
    tab.settle()
    cards, texts = boxes(tab, ".action"), boxes(tab, ".action strong") + boxes(tab, ".action small")
    for text, card in zip(texts, cards * 2, strict=True):
        assert lies_within(text, card), (width, font, text, card)
    for a, b in itertools.combinations(boxes(tab, ".arc-label"), 2):
        assert not overlap(a, b), (width, font, a, b)

    ends = tab.run("""[...document.querySelectorAll('.arc')]
        .map(it => ['--left', '--right'].map(end => +it.style.getPropertyValue(end)))""")
    for arc, (left, right) in zip(boxes(tab, ".arc"), ends):
        assert cards[left]["left"] < arc["left"] < cards[left]["right"], (width, font, arc)
        assert cards[right]["left"] < arc["right"] < cards[right]["right"], (width, font, arc)

    assert tab.run("(it => it.scrollWidth <= it.clientWidth)(document.documentElement)"), (width, font)
    return [text["font"] for text in texts]


with Browser() as browser:
    tab = Tab(browser)
    for score, width in itertools.product([FOURTEEN, COUNTERS, FIVE_WAITS], [1280, 390]):
        tab.visit(f"?score={score}&tempo=12")
        large, usual = check(tab, width, 24), check(tab, width, 16)
        assert all(a > b for a, b in zip(large, usual)), (width, large, usual)
