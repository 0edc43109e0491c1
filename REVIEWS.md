# Reviews

## 2027-01-08, of commit 4b0b2b2

Two small bugs, both in Letters. I found no wrong heart, thimble or gossip.

**What I tried,** in Chromium on the built site, with key, mouse and touch input:
- 140 ordinary and rumor tries on evenings 1 to 20, most with random stops. Patches, colors and
  rumor verdicts all matched a separate model of the rules. So did Letters after a reload, and the
  rumor tries changed nothing in the save but their own thimble.
- The drawn beams against that model through a round of evenings 1 to 40, and just holding on from
  every tick of evenings 1 to 9.
- Letters with every word of 30 evenings, from 280 to 700 wide. No cross-stitch hung loose.
- Two fingers, a canceled touch, letting go off the picture, holding on into the verdict, and dark
  mode. Storage that's full, blocked or damaged, and no worker. Opening evenings 10 to 119, which
  took at most a quarter of a second each.
- Not tried: other browsers, real phones, and listening to the sound.

### Bugs

1. **Opening Letters while hauling with Space doesn't keep the game paused.**
   - Input: on evening 1, hold Space from 3 s. At 4.5 s, click Letters with the mouse. Let Space go
     once the held key has repeated.
   - Right: Letters stays open, with the clock at 1.5 s and both notes unseen. README.md says that
     Letters pauses the game, and the player didn't ask to close it. That's what happens if the key
     doesn't repeat.
   - Seen: Letters closed as Space came up, and the try ran on. Three seconds later, Teo's card said
     "7 words read".
2. **On a phone that's 320 wide, a thimble pushes its entry past the edge of Letters.**
   - Input: at 320 by 568, plant evening 7's rumor (haul from 3.0 to 6.4 s, and from 11.3 s on).
     Reload, and open Letters.
   - Right: the entry fits, as it did before the thimble was won. The game is laid out for this
     size.
   - Seen: the Replay button, Teo's letter and the rumor's cloth are cut off on the right, by about
     10 pixels, and Letters scrolls sideways. The words can still be read, and at 360 wide it fits.

### For the owner to decide

- **One damaged entry loses the whole save, without a word.** With 119 evenings won and one unknown
  teller in evening 51's gossip, the game opened at evening 1. The next try saved over it, and the
  page has no way back, though the old text stays in storage as `album.unread`. You chose "starts
  afresh, unexplained". Should the readable evenings be kept?
- **The search misses some fair rumors.** Evening 42 says "This evening has no rumor to plant", but
  "secret bicycle", with the secret "dangerous", passes the game's own check (turns at ticks 636,
  804 and 840). Evening 44 offers "scandalous umbrella", both from Mira's note, though README.md
  says "from different notes if it can be". "criminal umbrella", with the secret "freckles", passes
  too (438, 474, 792, 954, 1230, 1332 and 1362). Is a quick search that misses a few good enough?
- **A little word still ends a patch fairly often,** which bears on the question in README.md. In my
  model it did in 15 of 108 tries that just held on, on evenings 1 to 9. On the page, evening 2 from
  0 s gives: ransom / Your singing / has / murdered / all / my.
