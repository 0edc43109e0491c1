# Notes on the Clothesline

Mira and Teo share one looping clothesline. Hauling it carries her note across the courtyard and
brings his back, past neighbors who would love to read them. Notes that arrive unseen are kept as a
correspondence, and any words that are glimpsed get stitched into the evening's gossip.

It's a web page of HTML and SVG, written in Stet. Stet's pages are experimental, and this one has
been tried only in Chromium.

    stet run --watch    # serves it, and prints its address
    stet prove
    stet test
    stet release        # writes the site to site/dist

## How to play

- **Hold** Space, the button or anywhere on the picture to haul. **Let go** to stop. R starts over.
- Lamplight shows what a neighbor can see, and a dashed outline shows where it's going to fall. The
  shutters are open while their dial's hand is in the bright slice, and they rattle just before.
- Stop behind laundry, or in its shadow. A word can be read when its middle is in the light. Each
  neighbor reads about three words a second, widest first.
- An evening has three hearts: one for each note that arrives unseen, and one for getting both there
  unseen by the supper bell. The clock starts at your first haul. Hearts add up over your tries, and
  one is enough to open the next evening.
- **Show me** plays a safe crossing, which wins nothing. **Letters** has the correspondence, and
  pauses the game. Progress is saved in the browser.

Nine evenings are laid out by hand, and tell the courtship. Each one after that is invented from its
number. The game is played by eye and in real time, and has no mode for playing without the picture.

## The rules that it keeps

The proofs are about the code in site/src/rules, and say nothing of a call that panics.

**The two strands always move equal distances in opposite directions.** This is proved of the two
notes' pegs, as is that a tick moves the line only while it's hauled, and at a steady pace. That the
page draws the notes there, and hauls only while you hold, is tested.

**A note is read only through an open shutter with a clear view.** It's proved that each word that's
recorded as read is in its note, and that at that tick, with the line where it then was, its reader's
shutters were open, it was within their gaze and no sheet hid it. It's also proved that a sheet which
touches the line of sight does hide a word. The rest is only tested: when a routine is open, what a
gaze covers, where words and moving sheets are, that something is read whenever something is in
view, and that the light is drawn where the rules say a neighbor can see.

**Gossip uses only words actually seen.** It's proved that each word of gossip was read by the
neighbor who tells it, and that if a note is unseen, all the gossip comes from the other one.
Dropping a word's punctuation, and saving and showing the gossip, are tested.

**Every courtyard is checked for a safe crossing.** A search proposes a crossing, which is then
rehearsed with the game's own rules. That's checked each time an evening is opened.
It's proved that no evening can hold a courtyard that hasn't passed: the notes
arrived with nothing read, and the test for being in view never fires while they wait at the
balconies. That the search finds a courtyard at all, and that its crossing beats the bell, is tested
for evenings 1 to 59. It's also tested that none of the first nine can be crossed unseen by just
holding on, from starts a twentieth of a second apart.

It's proved too that a note wins its heart exactly if it arrives unseen, and that recording a try
never takes a heart away. The list of letters is tested. The tests run the sound, but don't listen.

## The code

| In site/src | What's there |
|-|-|
| rules/ | The line, sight, crossings, gossip, the search and the story, with no vars or views |
| game.stet, hands.stet, sound.stet | The state and the clock, the held keys and fingers, and the music box |
| picture/ | The SVG courtyard |
| panels/ | The HTML round it |

Of Stet's own parts, it uses the look, the icons and the dialog. It leaves widgets/shortcuts, which
runs a command at a press, because hauling needs the release too and the only other key is R. It
leaves toasts, because a glimpsed word belongs at its reader's window. The verdict isn't a dialog,
so that the letters and the other evenings stay within reach.
