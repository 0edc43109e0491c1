#!/usr/bin/env -S python3 -B
"""Has a real worker check the rumors of a long correspondence, and looks at the patches' colors."""
from support.browser import open_tab

with open_tab() as tab:
    tab.open_evening(301, hearts=("upper", "lower"))
    waiting = tab.run("""
      document.querySelector('[aria-label=Letters]').click();
      do { await next_frame() } while (!document.querySelector('.invitation'));
      const entries = document.querySelectorAll('.invitation');
      for (const entry of [entries[299], entries[8]]) {
        entry.scrollIntoView({block: 'center'});
        while (!entry.querySelector('button')) await next_frame();
      }
      const waiting = document.querySelectorAll('.invitation .offer').length;
      entries[8].querySelector('button').click();
      return waiting;
    """)
    assert waiting > 250, f"the last evening's rumor had to wait for {300 - waiting} others"

    # This is the ninth evening's own crossing, in frames of a twentieth of a second.
    headline, patches = tab.run("""
      for (const [frames, event] of [[60, 'keydown'], [36, 'keyup'], [30, 'keydown']]) {
        for (let frame = 0; frame < frames; frame++) await next_frame();
        document.querySelector('#haul').dispatchEvent(new KeyboardEvent(event, {key: ' ', bubbles: true}));
      }
      while (!document.querySelector('.verdict')) await next_frame();
      const patches = [...document.querySelectorAll('.patch')];
      return [
        document.querySelector('.verdict h2').textContent,
        patches.map(patch => [patch.textContent, getComputedStyle(patch.querySelector('.part')).backgroundColor]),
      ];
    """)
    assert headline == "The rumor is planted", headline
    baker = "rgb(168, 56, 111)"
    assert patches == [["sock", baker], ["forever", baker]], patches
