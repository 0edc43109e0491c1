# Notes on the Clothesline

Mira and Teo share one looping clothesline. Hauling it carries her note across the courtyard and
brings his back, past neighbors who would love to read them. Notes that arrive unseen are kept as a
correspondence, and any words that are glimpsed get stitched into the evening's gossip.

It's a web page of HTML and SVG, written in Stet. Stet's pages are experimental, and this one has
been tried only in Chromium.

    stet run --watch    # serves it, and prints its address
    stet prove
    stet test --scripts # the scripts need python3 and Chromium
    stet release        # writes the site to site/dist

## How to play

- **Hold** Space, the button or anywhere on the picture to haul. **Let go** to stop. R starts over.
- Lamplight shows what a neighbor can see, and a dashed outline shows where it's going to fall. The
  shutters are open while their dial's hand is in the bright slice, and they rattle just before.
- Stop behind laundry, or in its shadow. A word can be read when its middle is in the light. Each
  neighbor reads about three words a second, widest first. A note's first word is caught at once,
  even by a busy neighbor, and leaves a small cross there in the reader's color.
- An evening has three hearts: one for each note that arrives unseen, and one for getting both there
  unseen by the supper bell. The clock starts at your first haul. Hearts add up over your tries, and
  one is enough to open the next evening.
- Gossip goes in the order written, Mira's words and then Teo's, and so does each teller's share.
  Gossip that's already saved keeps its order. It doesn't add up over tries: one that's given up
  leaves none, and a later try's gossip replaces an earlier one's.
- The verdict can be put aside, to look at the picture.
- **Show me** plays a safe crossing, which wins nothing. **Letters** has the correspondence, with an
  evening's afterword once both its letters are in, and pauses the game.
- Progress is saved in the browser. A save that's lost or damaged starts afresh, unexplained.

Nine evenings are laid out by hand, and tell the courtship. Each one after that is invented from its
number, and isn't screened for being too easy: a few yield to one well-timed haul, and a few have a
very thin beam. The game is played by eye and in real time, and has no mode for playing without the
picture.

## Planting a rumor

- An evening's **rumor** is two or three different words from its notes, and one or two other words
  are **secret**. Words match by spelling, in either note, ignoring capitals and closing punctuation.
  An invented evening's rumor is an adjective and a noun.
- Once both notes have their hearts, the evening, its verdict and its entry in Letters offer **Plant
  a rumor**. A rumor try has no bell, and every copy of a rumor word or a secret is marked. R and Try
  again stay with the rumor. A button leaves it, and so does changing evening or reloading.
- The rumor is planted exactly if, in one rumor try, the notes arrive with every rumor word read and
  no secret read. Other words don't matter.
- The verdict stitches the rumor in its own order, each patch in its first reader's color, and blank
  if it's unread. It says who read any secret, and tells what came of the rumor only on success.
- Planting wins the evening's **thimble** for good. Letters counts the thimbles, and keeps each
  rumor's patches from its first planting, with its line. Ordinary tries and Show me plant nothing.
- A rumor try never changes hearts, letters, ordinary gossip or which evenings are open.
- A rumor is offered only with a checked crossing that plants it, which Show me plays. It still does
  if any one press or release comes 0.1 s early or late, and just holding on plants it from at most
  one start in ten. All nine story evenings have a rumor, and so do most invented ones. One that has
  none says so.

## The rules that it keeps

The proofs are about the code in site/src/rules, apart from two claims about the whole page in
app.stet. They say nothing of a call that panics, or of what's drawn.

**The two strands always move equal distances in opposite directions.**
- Proved: that's so of both pegs and of every word, and a tick moves the line only while it's hauled,
  at a steady pace.
- Only tested: that the page hauls only while you hold.

**A note is read only through an open shutter with a clear view.**
- Proved: each word that's recorded as read is in its note, and at that tick, with the line where it
  then was, its reader's shutters were open, it was within their gaze and no sheet hid it. Shutters
  are open for just their share of each period, a gaze covers exactly its triangle, and a sheet that
  touches the line of sight hides the word.
- Proved the other way too: each note stays unseen for exactly as long as no tick leaves a word of
  it in view. After that, no neighbor passes up an unread word that's in view, unless they're busy
  with another. No word is read twice, and only a note's first word is read faster than the pace.
- Only tested: where words are on their paper, where a sweeping gaze or a moving sheet is, that a
  sheet hides nothing that it doesn't cover, and that the widest word goes first.

**Gossip uses only words actually seen.**
- Proved: the gossip has each glimpsed word once, in order, told by the neighbor who read it. A
  teller's share is all of their words and no others, and a spoken word loses only its closing
  punctuation mark. If a note is unseen, all the gossip comes from the other one. The album keeps
  the gossip of an evening's latest try that caused any.
- Only tested: showing it, and keeping it in the browser.

**Every courtyard is checked for a safe crossing.** A search proposes a crossing, which is rehearsed
with the game's own rules. That's checked at run time, each time an evening is opened.
- Proved: the page begins no try in a courtyard that hasn't passed. In one that has, nobody can see
  any word while the notes wait at the balconies, or at any tick of the crossing, which goes all the
  way and wins all three hearts.
- Proved: opening an evening comes to an end, and sketches at most 1,000 courtyards.
- Only tested: that it ends with a courtyard, and not a panic, for evenings 1 to 59 and random ones
  far beyond. If no sketch will do, the notes get the second evening's courtyard, which is checked
  like any other, and tested with every pair of invented notes.
- Only tested too: that **Show me** follows the checked crossing, and that none of the first nine
  evenings can be crossed unseen by just holding on, from starts a twentieth of a second apart.

**Only notes that arrive unseen win hearts and become letters.**
- Proved: a note wins its heart exactly if it arrives unseen, and the third heart is won exactly if
  both do so by the bell, on a clock that counts every tick from the first haul. When the page
  records a try, it records the hearts and gossip that the rules gave that try. That adds just
  those hearts and takes none away, and the latest evening that's open is the first without one.
- Proved: the correspondence lists each evening that's been reached and played, once and in order.
  It has a letter exactly if that note has won its heart, and the letter is that evening's note.
- Only tested: that the page records a try when it arrives, under its own evening and bell, and
  never a demonstration; joining a note's words into a letter; and the count on the Letters button.
- Checked by the compiler: other modules can change an album's evenings only by recording a try.
- Not checked: that nothing replaces the whole album. A save that's edited by hand can have any
  hearts and any gossip.

**The picture shows what the rules use.** This is only tested. At three moments on each of evenings 1
to 11, every window, dial, beam, sheet and word is read back from the page and compared with the
rules. Chromium measures the shutters, sheets and words of evenings 8 and 9. It also checks that
each try begins with the whole picture on the screen, in five sizes of window. Through a round of
evenings 1 to 11, the scripts in test/ check that a beam is bright just while its shutters are open,
and that shutters knock as they begin to stir. No test looks at colors, or listens to other sounds.

## The code

| In site/src | What's there |
|-|-|
| rules/ | The line, sight, crossings, gossip, the search and the story, with no vars or views |
| game.stet, hands.stet, sound.stet | The state and the clock, the held keys and fingers, and the music box |
| picture/ | The SVG courtyard |
| panels/ | The HTML round it |

Of Stet's own parts, it uses the look, the icons and the dialog. It leaves widgets/shortcuts, which
runs a command at a press, because hauling needs the release too and the only other key is R. It
leaves toasts, because a glimpsed word belongs at its reader's window. The verdict isn't a dialog,
so that the letters and the other evenings stay within reach.
