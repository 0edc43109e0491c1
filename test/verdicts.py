#!/usr/bin/env -S python3 -B
"""Opens every kind of verdict in every way, on screens of many sizes, and sees what's in view."""
import random

from support.browser import open_tab

draw = random.Random(1)


def play(tab, turns, opens_letters):
    """Presses and releases the rope by turns, at these seconds, until the notes arrive."""
    tab.take_turns(turns)
    tab.run(f"""
      while (!document.querySelector('.note.upper[transform^="translate(1020"]')) await next_frame();
      if ({int(opens_letters)}) {{
        const letters = document.querySelector('[aria-label=Letters]');
        letters.focus();
        letters.click();
        await new Promise(resolve => setTimeout(resolve, 1100));
      }}
    """)
    tab.key_up()


def check_verdict(tab, case, headline):
    tab.wait_for(".verdict")
    assert tab.run("return document.querySelector('.verdict h2').textContent") == headline, case
    for moment in ["as it drops in", "once it has settled"]:
        news = ".verdict :is(h2, .prizes li, .thimbles)"
        assert tab.is_on_screen(news), f"{case}: the headline or a prize is off the screen {moment}"
        tab.pass_frames(10)
    has_keys = tab.run("return document.activeElement.matches('.verdict .primary')")
    assert has_keys, f"{case}: the main button hasn't got the keyboard"


with open_tab() as tab:
    for number, is_rumor, turns, headline in [
        (1, False, [3, 6.5, 8], "Nobody saw a thing"),
        (1, False, [0, 0.8, 3, 5.7, 8.7], "One secret kept, one let slip"),
        (9, False, [0], "The whole courtyard is talking"),
        (7, True, [3, 6.4, 11.3], "The rumor is planted"),
        (1, True, [0], "A secret got out"),
        (1, True, [3, 6.5, 8], "The rumor didn't take"),
    ]:
        tab.open_evening(number + 1, hearts=("upper", "lower"))
        tab.press("Earlier evening")
        if is_rumor:
            tab.press("Plant a rumor")

        for way in ["by itself", "after scrolling down", "as Letters closes"]:
            size = draw.choice([(568, 320), (844, 390), (320, 568)])
            case = f"'{headline}' opening {way} at {size}"
            tab.use_touch_screen(*size)
            tab.press("Start over")
            if way == "after scrolling down":
                tab.run("scrollTo(0, 1000)")
            play(tab, turns, opens_letters=way == "as Letters closes")
            if way == "as Letters closes":
                tab.press("Close")
            check_verdict(tab, case, headline)

        for motion in ["no-preference", "reduce"] * 5:
            short, long = draw.randint(320, 440), draw.randint(568, 960)
            size = draw.choice([(short, long), (long, short)])
            tab.use_touch_screen(*size)
            tab.call("Emulation.setEmulatedMedia", features=[{"name": "prefers-reduced-motion", "value": motion}])
            tab.press("Look at the courtyard")
            tab.press("Show the verdict")
            check_verdict(tab, f"'{headline}' coming back at {size}", headline)
