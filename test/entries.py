#!/usr/bin/env -S python3 -B
"""Measures every part of the fullest entries in Letters, on phones from 320 wide up."""
from support.browser import open_tab

# No note has a longer patch than this.
PATCH = [{"text": word, "teller": "pia", "runs_on": True} for word in ["of", "your", "scandalous"]]

# Letters are tilted, so their corners can stand out by a pixel.
FIND_SPILLS = """
  const letters = document.querySelector('.letters');
  const spills = letters.scrollWidth > letters.clientWidth ? ['Letters scrolls sideways'] : [];
  for (const part of letters.querySelectorAll('.exchange, .exchange :not(svg *, .cross-stitch)')) {
    const [box, room] = [part, part.parentElement.closest('.sampler, .exchange, .letters')]
      .map(it => it.getBoundingClientRect());
    if (box.left < room.left - 2 || box.right > room.right + 2) {
      spills.push(`${part.closest('.exchange').querySelector('h3').textContent}: ${part.textContent}`);
    }
  }
  return spills;
"""

with open_tab() as tab:
    tab.use_touch_screen(320, 568)
    tab.call("Emulation.setEmulatedMedia", features=[{"name": "prefers-reduced-motion", "value": "reduce"}])

    # These evenings have every title, and numbers of up to three digits.
    thimble = {"patches": PATCH[2:], "outcome": "Everyone has a cousin who can swear to it."}
    tab.open_evening(114, hearts=("upper", "lower", "bell"), gossip=PATCH, thimble=thimble)
    tab.press("Letters")
    assert tab.run("return document.querySelectorAll('.exchange .thimble').length") == 113
    for ems in [0, 0.06]:
        tab.widen_letters(ems)
        for width in [*range(320, 440, 8), 568, 640, 844]:
            tab.use_touch_screen(width, 568)
            where = f"at {width} wide, with letters {ems} em wider"
            spills = tab.run(FIND_SPILLS)
            assert not spills, f"{where}, {len(spills)} things spill: {spills[:3]}"
            assert tab.is_on_screen(".letters"), f"{where}, some of Letters is off the screen"
