#!/usr/bin/env -S python3 -B
"""Listens for the knocks that warn of shutters opening."""
from support.browser import ROUND, open_tab

KNOCK = -15


def listen(tab, number):
    """Tugs the rope, and then gives each frame of a round: who's stirring, and how many knocks."""
    tab.open_evening(number)
    tab.record_tones()
    return tab.run(f"""
      const frames = [];
      for (let frame = 0; frame <= {ROUND}; frame++) {{
        const names = [...document.querySelectorAll('.home.stirring .name')];
        const knocks = take_tones().filter(tone => tone.pitch == {KNOCK}).length;
        frames.push([names.map(name => name.textContent), knocks]);
        await next_frame();
      }}
      return frames;
    """)


with open_tab() as tab:
    # Signora Bruna and the baker each look out twice in a round, after three knocks.
    heard = sum(knocks for _, knocks in listen(tab, 2))
    assert heard == 12, f"the second evening has {heard} knocks in a round"

    # There are knocks whenever someone's shutters begin to stir, and at no other time.
    for number in range(1, 12):
        frames = listen(tab, number)
        for (before, _), (stirring, knocks) in zip(frames, frames[1:]):
            begun = set(stirring) - set(before)
            assert knocks == (3 if begun else 0), f"evening {number}: {knocks} knocks for {begun}"
