#!/usr/bin/env -S python3 -B
"""Measures how brightly the browser paints the neighbors' beams."""
from support.browser import open_tab

with open_tab() as tab:
    tab.open_evening(6)
    brightness = tab.run("""
      while (document.querySelector('.pia.open')) await next_frame();
      await next_frame(250);
      return +getComputedStyle(document.querySelector('.beam')).fillOpacity;
    """)
    assert brightness <= 0.35, f"Widow Pia has closed her shutters, and her beam is at {brightness}"
