#!/usr/bin/env -S python3 -B
"""Presses keys and mouse buttons that mustn't haul, where it matters what a real browser makes of them."""
from support.browser import SECOND, open_tab

META, SHIFT = 4, 8

# Where Mira's note and Teo's are, and what the clock says.
AT_THE_BALCONIES = (["translate(180 310)", "translate(1020 390)"], ["0.0 s"])
A_SECOND_OUT = (["translate(300 310)", "translate(900 390)"], ["1.0 s"])


def progress(tab):
    pegs = tab.run("return [...document.querySelectorAll('.note')].map(it => it.getAttribute('transform'))")
    return pegs, tab.texts(".elapsed")


def strike(tab, key, **details):
    tab.key_down(key, **details)
    tab.key_up(key, **details)
    tab.settle()


def repeat_space(tab, times):
    for _ in range(times):
        tab.key_down(autoRepeat=True)
        tab.pass_frames(1)


def hold_mouse(tab, button):
    press = {"button": button, "clickCount": 1, **tab.middle_of(".stage")}
    tab.call("Input.dispatchMouseEvent", type="mousePressed", **press)
    tab.pass_frames(SECOND)
    tab.call("Input.dispatchMouseEvent", type="mouseReleased", **press)


with open_tab() as tab:
    tab.open_evening(1)
    tab.key_down()
    tab.wait_for(".verdict")
    repeat_space(tab, 5)
    tab.key_up()
    tab.pass_frames(SECOND)
    assert tab.is_on_screen(".verdict h2"), "the Space that hauled has pressed the verdict's button"

    tab.take_turns([0, 0.5])
    tab.pass_frames(SECOND)
    assert progress(tab) == AT_THE_BALCONIES, f"after a fresh Space: {progress(tab)}"

    tab.key_down()
    tab.pass_frames(SECOND)
    assert progress(tab) == A_SECOND_OUT, progress(tab)
    strike(tab, "r")
    repeat_space(tab, SECOND)
    assert progress(tab) == AT_THE_BALCONIES, f"after R with Space still down: {progress(tab)}"
    tab.key_up()

    tab.take_turns([0, 1])
    strike(tab, "r", modifiers=META)
    assert progress(tab) == A_SECOND_OUT, f"after R with Meta: {progress(tab)}"
    strike(tab, "R", modifiers=SHIFT)
    assert progress(tab) == AT_THE_BALCONIES, f"after a capital R: {progress(tab)}"
    hold_mouse(tab, "right")
    assert progress(tab) == AT_THE_BALCONIES, f"after the right button: {progress(tab)}"
    hold_mouse(tab, "left")
    assert progress(tab) == A_SECOND_OUT, f"after the left button: {progress(tab)}"
