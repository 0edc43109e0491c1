#!/usr/bin/env -S python3 -B
"""Measures how brightly the browser paints the neighbors' beams."""
from support.browser import ROUND, open_tab

with open_tab() as tab:
    tab.open_evening(6)
    brightness = tab.run("""
      while (document.querySelector('.pia.open')) await next_frame();
      await next_frame(250);
      return +getComputedStyle(document.querySelector('.beam')).fillOpacity;
    """)
    assert brightness <= 0.35, f"Widow Pia has closed her shutters, and her beam is at {brightness}"

    # At every frame of a round, a beam is bright if its shutters are open, and otherwise faint.
    for number in range(1, 12):
        tab.open_evening(number)
        looks = tab.run(f"""
          const looks = [];
          for (let frame = 0; frame <= {ROUND}; frame++) {{
            await next_frame();
            for (const beam of document.querySelectorAll('.beam')) {{
              looks.push([beam.matches('.open'), +getComputedStyle(beam).fillOpacity]);
            }}
          }}
          return looks;
        """)
        lit = [brightness for is_open, brightness in looks if is_open]
        unlit = [brightness for is_open, brightness in looks if not is_open]
        assert min(lit) >= 0.7, f"evening {number}: open shutters have a beam at {min(lit)}"
        assert max(unlit) <= 0.35, f"evening {number}: closed shutters have a beam at {max(unlit)}"
        assert min(unlit) >= 0.1, f"evening {number}: nothing shows where a beam is going to fall"
