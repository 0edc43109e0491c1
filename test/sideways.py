#!/usr/bin/env -S python3 -B
"""Begins every kind of try on sideways phones of many sizes, and measures the picture."""
import random

from support.browser import open_tab

draw = random.Random(1)

# The picture's width over its height, as site/src/picture/frame.stet should have it.
SHAPE = 1320 / 740

# The picture is as large as the room that's left for it, by either its height or its width.
MEASURE = f"""
  const [hint, picture, controls] = ['.hint', '.stage', '.controls']
    .map(selector => document.querySelector(selector).getBoundingClientRect());
  return {{
    is_clear: hint.bottom <= Math.min(picture.top, controls.top) && picture.right <= controls.left,
    is_large: picture.bottom > innerHeight - 8 || picture.right > controls.left - 16,
    is_in_shape: Math.abs(picture.height - picture.width / {SHAPE}) < 1,
  }};
"""


def check_sizes(tab, case, beside):
    drawn = [(draw.randint(568, 1000), draw.randint(320, 512)) for _ in range(12)]
    for width, height in [(568, 320), (draw.randint(569, 1000), 320), *drawn]:
        tab.use_touch_screen(width, height)
        for ems in [0, 0.06]:
            tab.widen_letters(ems)
            where = f"{case}, at {width} by {height}, with letters {ems} em wider"
            assert tab.is_on_screen(".stage"), f"{where}: some of the picture is off the screen"
            assert tab.is_on_screen(beside), f"{where}: some of {beside} is off the screen"
            measures = tab.run(MEASURE)
            assert all(measures.values()), f"{where}: {measures}"


with open_tab() as tab:
    # A full save makes the masthead as wide as it gets.
    tab.use_touch_screen(568, 320)
    tab.open_evening(13, hearts=("upper", "lower", "bell"), thimble={"patches": [], "outcome": ""})
    for number in range(12, 0, -1):
        for button, beside in [
            ("Earlier evening", ".clock"),
            ("Show me how", ".clock"),
            ("Plant a rumor", ".tally"),
            ("Show me how", ".tally"),
        ]:
            tab.run("scrollTo(0, 1000)")
            tab.press(button)
            check_sizes(tab, f"evening {number}, {button}", beside)

    # A browser goes back to where the page was scrolled, though a reload begins a new try.
    tab.use_touch_screen(844, 390)
    assert tab.run("scrollTo(0, 1000); return scrollY") > 0
    tab.call("Page.reload")
    tab.wait_for_game()
    tab.pass_frames(20)
    assert tab.run("return scrollY") == 0, "after a reload, the page isn't at its top"
    assert tab.is_on_screen(".stage"), "after a reload, some of the picture is off the screen"
