# Reviews

## 2027-01-08, of commit 4b0b2b2

Two small bugs, both in Letters. I found no wrong heart, thimble or gossip.

**What I tried,** in Chromium on the built site, with key, mouse and touch input:
- 140 ordinary and rumor tries on evenings 1 to 20, most with random stops. Patches, colors and
  rumor verdicts all matched a separate model of the rules. So did Letters after a reload, and the
  rumor tries changed nothing in the save but their own thimble.
- The drawn beams against that model through a round of evenings 1 to 40, and just holding on from
  every tick of evenings 1 to 9.
- Letters with every word of 30 evenings, from 280 to 700 wide. No cross-stitch hung loose.
- Two fingers, a canceled touch, letting go off the picture, holding on into the verdict, and dark
  mode. Storage that's full, blocked or damaged, and no worker. Opening evenings 10 to 119, which
  took at most a quarter of a second each.
- Not tried: other browsers, real phones, and listening to the sound.

### Bugs

1. **Opening Letters while hauling with Space doesn't keep the game paused.**
   - Input: on evening 1, hold Space from 3 s. At 4.5 s, click Letters with the mouse. Let Space go
     once the held key has repeated.
   - Right: Letters stays open, with the clock at 1.5 s and both notes unseen. README.md says that
     Letters pauses the game, and the player didn't ask to close it. That's what happens if the key
     doesn't repeat.
   - Seen: Letters closed as Space came up, and the try ran on. Three seconds later, Teo's card said
     "7 words read".
2. **On a phone that's 320 wide, a thimble pushes its entry past the edge of Letters.**
   - Input: at 320 by 568, plant evening 7's rumor (haul from 3.0 to 6.4 s, and from 11.3 s on).
     Reload, and open Letters.
   - Right: the entry fits, as it did before the thimble was won. The game is laid out for this
     size.
   - Seen: the Replay button, Teo's letter and the rumor's cloth are cut off on the right, by about
     10 pixels, and Letters scrolls sideways. The words can still be read, and at 360 wide it fits.

### For the owner to decide

- **One damaged entry loses the whole save, without a word.** With 119 evenings won and one unknown
  teller in evening 51's gossip, the game opened at evening 1. The next try saved over it, and the
  page has no way back, though the old text stays in storage as `album.unread`. You chose "starts
  afresh, unexplained". Should the readable evenings be kept?
- **The search misses some fair rumors.** Evening 42 says "This evening has no rumor to plant", but
  "secret bicycle", with the secret "dangerous", passes the game's own check (turns at ticks 636,
  804 and 840). Evening 44 offers "scandalous umbrella", both from Mira's note, though README.md
  says "from different notes if it can be". "criminal umbrella", with the secret "freckles", passes
  too (438, 474, 792, 954, 1230, 1332 and 1362). Is a quick search that misses a few good enough?
- **A little word still ends a patch fairly often,** which bears on the question in README.md. In my
  model it did in 15 of 108 tries that just held on, on evenings 1 to 9. On the page, evening 2 from
  0 s gives: ransom / Your singing / has / murdered / all / my.

## 2027-01-08, a second look, of commit 7de5555

Two more bugs, both on touch screens. I found no wrong heart, thimble or gossip, and no lost save.
The code hasn't changed since the review above, so its bugs and questions still stand.

**What I tried,** in Chromium on the released site, where that review didn't look:
- The sound's measured level, with a first press by key, mouse and touch.
- Two tabs, with one frozen, or brought back by Back, or with the save cleared under it. Saves that
  were written by real builds of e8057ca and f3bbab1, and a tab of each left open across the update.
  The old tab overwrote nothing, and f3bbab1's was seen to say that it couldn't save.
- Show me on evenings 1 to 46 and on each rumor of 1 to 45, with slow and uneven frames. Every one
  succeeded and saved nothing. Hauling keeps the same pace at seven rates from 24 to 240 frames a
  second.
- Playing by keyboard alone, the masthead's buttons in the middle of a haul, Letters during Show me
  and just before the verdict, and 1,500 random steps. Letters with 500 evenings opens in 0.7 s.
- The layout in over 20 sizes of window, most as touch screens.
- The checked crossings of evenings 1 to 1,009, by `stet eval`, since it isn't proved that a hand
  can follow them. Each press or release, moved alone, has a safe window of at least 8 ticks.
  Evening 303 has the narrowest. Just holding on can cross 21 of them unseen, the first being 27.
- Not tried: other browsers, real phones, a screen reader, and listening by ear.

### Bugs

1. **On a touch screen, the first haul's sounds are saved up, and blare all at once on letting go.**
   - Input: open the game in a new browser session, on a touch screen of 390 by 800. Touch nothing
     else first. Hold a finger on the picture or the button from 0 s to 7.2 s, and lift it.
   - Right: nothing louder than usual. A browser may keep that first haul silent, but the waltz,
     gasps and knocks belong to moments that have passed. The same haul by key or mouse, or by touch
     after any earlier tap, peaks at about 0.2 of full scale.
   - Seen: silence while the finger was down. As it lifted, 43 tones played, 32 of them at the same
     instant. They peaked at 1.54, which is over seven times the usual level and past clipping. The
     good first move, from 3 to 6.5 s, peaks at 0.82. Sound is on by default, so this can be the
     first thing that a new player on a phone hears.
2. **On some sideways phones, a try begins with the downstairs dials cut off.**
   - Input: on a touch screen of 780 by 360, open evening 7, 8 or 9. Evening 7 also shows it at 800
     by 360 and at 812 by 375.
   - Right: the whole picture is on the screen, as README.md says that it is in five other sizes.
     The dials are how a player knows when shutters will open.
   - Seen: the bottom 16 pixels of the picture are off the screen, with about a fifth of each
     downstairs dial. It can still be played. With both letters from 22 evenings, all 22 lose those
     16 pixels at 780 by 360. Two of the five tested sizes are cut too, once they're touch screens,
     though they lose no dial: evening 1 by 20 pixels at 568 by 320, and evening 5, with that save,
     by 16 at 844 by 390.

### For the owner to decide

- **On a phone, a long verdict opens already scrolled past its headline and hearts.** At 844 by 390,
  hold on from 0 s on evening 4. The page jumps down to Try again, and the player has to scroll up
  to find them. Evening 9 does the same upright, at 390 by 664. Should a verdict open at its top,
  even if the buttons are then out of sight?
