#!/usr/bin/env python3
"""Looks at the board in the browser's larger fonts, which Stet's page tests can't choose."""
import itertools, random, sys

sys.dont_write_bytecode = True
from chromium import Browser, Tab

FOURTEEN = "s1.p1.k1.p2.s2.p3.k2.p4.s3.p5.k3.p6.s4.p7_"
COUNTERS = ".".join(f"k{number}" for number in range(1, 17)) + "_"
FIVE_WAITS = "s1.p1.k1.p2.s2.p3_" + ".".join(f"{at}-{at + 1}-10-12" for at in range(5))


def boxes(tab, selector):
    return tab.run(f"""[...document.querySelectorAll('{selector}')]
        .map(it => ({{ ...it.getBoundingClientRect().toJSON(), text: it.textContent,
                       font: parseFloat(getComputedStyle(it).fontSize) }}))""")


def overlap(a, b):
    return a["left"] < b["right"] and b["left"] < a["right"] and a["top"] < b["bottom"] and b["top"] < a["bottom"]


def lies_within(box, frame):
    return (frame["left"] <= box["left"] and box["right"] <= frame["right"]
            and frame["top"] <= box["top"] and box["bottom"] <= frame["bottom"])


def check(tab, width, font):
    """Returns the size of each name and tick."""
    tab.set_window(width, 800, font)
    tab.settle()
    cards, texts = boxes(tab, ".action"), boxes(tab, ".action strong") + boxes(tab, ".action small")
    for text, card in zip(texts, cards * 2, strict=True):
        assert lies_within(text, card), (width, font, text, card)
    for a, b in itertools.combinations(boxes(tab, ".arc-label"), 2):
        assert not overlap(a, b), (width, font, a, b)

    ends = tab.run("""[...document.querySelectorAll('.arc')]
        .map(it => ['--left', '--right'].map(end => +it.style.getPropertyValue(end)))""")
    for arc, (left, right) in zip(boxes(tab, ".arc"), ends):
        assert cards[left]["left"] < arc["left"] < cards[left]["right"], (width, font, arc)
        assert cards[right]["left"] < arc["right"] < cards[right]["right"], (width, font, arc)

    assert tab.run("(it => it.scrollWidth <= it.clientWidth)(document.documentElement)"), (width, font)
    return [text["font"] for text in texts]


def draw_score(rng):
    """Half of the waits have the widest numbers, and many are between neighbors or loop."""
    names = rng.sample([kind + str(number) for kind in "skpwc" for number in range(1, 17)], rng.randint(1, 16))
    waits = []
    for _ in range(rng.randint(0, 32)):
        start = rng.randrange(len(names))
        end = rng.choice([start, (start + 1) % len(names), rng.randrange(len(names))])
        waits.append(f"{start}-{end}-{rng.choice(['4', '88-99'])}{'n' * (end <= start)}")
    return ".".join(names) + "_" + ".".join(waits)


def check_selection(tab, selector, width, font):
    """In the shortest window, what's selected is in sight with its controls, and those fit."""
    tab.set_window(width, 390, font)
    tab.run(f"[...document.querySelectorAll('{selector}')].at(-1).click()")
    tab.settle()
    [board], [strip] = boxes(tab, ".board-scroll"), boxes(tab, ".strip")
    selected = boxes(tab, selector)[-1]
    assert lies_within(selected, board), (width, font, selector)
    assert width < 760 or 0 <= selected["top"] and strip["bottom"] <= 390, (width, font, selector)
    assert tab.run("""[...document.querySelectorAll('html, .strip, .strip button')]
        .every(it => it.scrollWidth <= it.clientWidth)"""), (width, font, selector)


with Browser() as browser:
    tab = Tab(browser)
    for score, width in itertools.product([FOURTEEN, COUNTERS, FIVE_WAITS], [1280, 390]):
        tab.visit(f"?score={score}&tempo=12")
        large, usual = check(tab, width, 24), check(tab, width, 16)
        assert all(a > b for a, b in zip(large, usual)), (width, large, usual)

    # The first two give the longest ticks, as in "was tick 1485".
    slowest = COUNTERS + ".".join(f"{at}-{at + 1}-99" for at in range(15))
    rng = random.Random(1)
    for score in [slowest, slowest + ".14-15-98-0", *(draw_score(rng) for _ in range(16))]:
        tab.visit(f"?score={score}&tempo=12")
        width = rng.choice([320, 390, 760, 1100, rng.randint(320, 1920)])
        sizes = [check(tab, width, font) for font in range(16, 25)]
        assert all(a > b for a, b in zip(sizes[8], sizes[4])), (width, sizes)
        assert all(a > b for a, b in zip(sizes[4], sizes[0])), (width, sizes)

    tab.visit(f"?score={COUNTERS}14-15-10-12n&tempo=12")
    for case in itertools.product([".action", "button.arc-label"], [320, 390, 760, 1100], [16, 20, 24]):
        check_selection(tab, *case)
