#!/usr/bin/env -S python3 -B
"""Has a real worker check the rumors of a long correspondence, and looks at the patches' colors."""
from support.browser import open_tab

with open_tab() as tab:
    tab.open_evening(301, hearts=("upper", "lower"))
    tab.press("Letters")
    for number in [300, 9]:
        invitation = f":nth-child({number} of .exchange) .invitation"
        tab.wait_for(invitation)
        tab.run(f"document.querySelector('{invitation}').scrollIntoView({{block: 'center'}})")
        tab.wait_for(f"{invitation} button")
    waiting = tab.run("return document.querySelectorAll('.invitation .offer').length")
    assert waiting > 250, f"the last evening's rumor had to wait for {300 - waiting} others"

    # This is the ninth evening's own crossing.
    tab.press("Plant a rumor", within=":nth-child(9 of .exchange)")
    tab.take_turns([3, 4.8, 6.3])
    tab.wait_for(".verdict")
    headline, patches = tab.run("""
      const patches = [...document.querySelectorAll('.patch')];
      return [
        document.querySelector('.verdict h2').textContent,
        patches.map(patch => [patch.textContent, getComputedStyle(patch.querySelector('.part')).backgroundColor]),
      ];
    """)
    assert headline == "The rumor is planted", headline
    baker = "rgb(168, 56, 111)"
    assert patches == [["sock", baker], ["forever", baker]], patches
