#!/usr/bin/env -S python3 -B
"""Listens for the knocks that warn of shutters opening."""
from support.browser import ROUND, open_tab


def listen(tab, number):
    """Tugs the rope, and then gives each frame of a round: who's stirring, and how many knocks."""
    tab.open_evening(number)
    tab.take_turns([0, 0.15])
    tab.pass_frames(3)
    return tab.run(f"""
      let knocks = 0;
      const start = OscillatorNode.prototype.start;
      OscillatorNode.prototype.start = function (time) {{
        if (Math.round(this.frequency.value) == 110) knocks++;
        start.call(this, time);
      }};

      const frames = [];
      for (let frame = 0; frame <= {ROUND}; frame++) {{
        const names = [...document.querySelectorAll('.home.stirring .name')];
        frames.push([names.map(name => name.textContent), frame == 0 ? 0 : knocks]);
        knocks = 0;
        await next_frame();
      }}
      return frames;
    """)


with open_tab() as tab:
    # Signora Bruna and the baker each look out twice in a round, after three knocks.
    heard = sum(knocks for _, knocks in listen(tab, 2))
    assert heard == 12, f"the second evening has {heard} knocks in a round"

    # There are knocks whenever someone's shutters begin to stir, and at no other time.
    for number in range(1, 12):
        frames = listen(tab, number)
        for (before, _), (stirring, knocks) in zip(frames, frames[1:]):
            begun = set(stirring) - set(before)
            assert knocks == (3 if begun else 0), f"evening {number}: {knocks} knocks for {begun}"
