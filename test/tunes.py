#!/usr/bin/env -S python3 -B
"""Plays the first evening, and sees that the tunes, the hearts and the buttons agree on how it went."""
from support.browser import SECOND, open_tab

# Pitches are in semitones above middle C.
RISING = [12, 16, 19, 24]
FALLING = [7, 6, 5, 4]
WINK = [24, 28]
GASP = [15, 21]
BELL = [-5, 7, 10]

# A tone's length, in seconds, tells these from the waltz and the knocks.
WORD_LENGTH = 0.15
BELL_LENGTH = 2.5

# The sweethearts' balconies, where the other's note arrives.
AT_TEO = "translate(1020 310)"
AT_MIRA = "translate(180 390)"


def begin(tab, button):
    tab.open_evening(2, hearts=("upper", "lower"))
    tab.press("Earlier evening")
    tab.record_tones()
    tab.press(button)
    tab.run("take_tones()")


def pitches(tones, length):
    return [tone["pitch"] for tone in tones if tone["length"] == length]


def finish(tab):
    """Holds on to the end. Gives the tones, and the ending: its tune, its hearts and its button."""
    tab.wait_for('.note.upper[transform^="translate(1020"]')
    tab.key_up()
    tab.wait_for(".verdict")
    tones = tab.run("return take_tones()")
    hearts = tab.run("""
      const flights = [...document.querySelectorAll('.flutter')].map(it => it.parentElement);
      return flights.map(it => it.getAttribute('transform').split(' rotate')[0]);
    """)
    focused = tab.run("return document.activeElement.textContent")
    return tones, ([tone["pitch"] for tone in tones[-4:]], set(hearts), focused)


with open_tab() as tab:
    # One note that's unseen has its hearts, and opens the next evening, but isn't a success.
    tab.open_evening(1)
    tab.record_tones()
    tab.press("Start over")
    tab.take_turns([0, 0.8, 3, 5.7, 8.7])
    _, ending = finish(tab)
    assert ending == (FALLING, {AT_TEO}, "Try again"), ending
    assert "Next evening" in tab.texts(".verdict button")

    # A crossing that nobody sees is a success in an ordinary try, and a failure in a rumor try.
    for button, expected in [
        ("Start over", (RISING, {AT_TEO, AT_MIRA}, "Next evening")),
        ("Plant a rumor", (FALLING, set(), "Try again")),
    ]:
        begin(tab, button)
        tab.take_turns([3, 6.5, 8])
        _, ending = finish(tab)
        assert ending == expected, f"after {button}: {ending}"

    # A rumor's words get a wink and any other a gasp. This takes 13.9 seconds, and no bell rings.
    begin(tab, "Plant a rumor")
    tab.take_turns([3, 6.5, 8.5, 9.6])
    heard, words = [], []
    for _ in range(round((14.5 - 9.6) * SECOND)):
        tab.pass_frames(1)
        tones = tab.run("return take_tones()")
        heard += tones
        if tune := pitches(tones, WORD_LENGTH):
            words.append((tab.texts(".whisper"), tune))
    assert words == [(["stolen"], WINK), (["back?"], GASP), (["sock."], WINK)], words
    tab.key_down()
    tones, ending = finish(tab)
    assert pitches(heard + tones, BELL_LENGTH) == [], "the bell rang in a rumor try"
    assert ending == (RISING, {AT_TEO, AT_MIRA}, "Next evening"), ending

    # In an ordinary try it rings once, as soon as its time is past.
    begin(tab, "Start over")
    tab.take_turns([3, 6.5])
    for seconds, expected in [
        (6.5, ("10.0 s", "none", [])),
        (0.05, ("10.1 s", "line-through", BELL)),
        (24, ("34.1 s", "line-through", [])),
    ]:
        tab.pass_frames(round(seconds * SECOND))
        [clock, label] = tab.texts(".elapsed, .bell")
        line = tab.run("return getComputedStyle(document.querySelector('.bell')).textDecorationLine")
        bell = (clock, line, pitches(tab.run("return take_tones()"), BELL_LENGTH))
        assert label == "Supper bell at 10 s" and bell == expected, (label, bell)
