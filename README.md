# Notes on the Clothesline

Mira and Teo share one looping clothesline. Hauling it carries her note across the courtyard and
brings his back, past neighbors who would love to read them. Notes that arrive unseen are kept as a
correspondence, and any words that are glimpsed get stitched into the evening's gossip.

It's a web page of HTML and SVG, written in Stet. Stet's pages are experimental, and this one has
been tried only in Chromium.

    stet run --watch    # serves it, and prints its address
    stet prove
    stet test --scripts # the scripts need python3 and Chromium
    stet release        # writes the site to site/dist

## How to play

- **Hold** Space, the button or anywhere on the picture to haul. **Let go** to stop. R starts over.
- Lamplight shows what a neighbor can see, and a dashed outline shows where it's going to fall. The
  shutters are open while their dial's hand is in the bright slice, and they rattle just before.
- Stop behind laundry, or in its shadow. A word can be read when its middle is in the light. Each
  neighbor reads about three words a second, widest first. A note's first word is caught at once,
  even by a busy neighbor, and leaves a small cross there in the reader's color.
- An evening has three hearts: one for each note that arrives unseen, and one for getting both there
  unseen by the supper bell. The clock starts at your first haul. Hearts add up over your tries, and
  one is enough to open the next evening.
- Gossip goes in the order written, Mira's words and then Teo's, and so does each teller's share.
  Gossip that's already saved keeps its order. It doesn't add up over tries: one that's given up
  leaves none, and a later try's gossip replaces an earlier one's.
- The **little words** are a, the, my, your, at, in, of and on, ignoring capitals. In gossip, each
  shares a patch with the next word of its note, on whichever line, if that was read too. If that
  one's also little, the patch runs on, as in "of your scandalous". A patch never takes in an unread
  word, skips one, or crosses to the other note. So a little word ends its patch when the next word
  is unread, and it's never left out. Each word on a patch has its own reader's color.
- Letters shows gossip in the patches and colors that its verdict had, and gossip that's already
  saved keeps the patches that it has. Cross-stitches go only between two patches in a row.
- The verdict can be put aside, to look at the picture.
- **Show me** plays a safe crossing, which wins nothing. **Letters** has the correspondence, with an
  evening's afterword once both its letters are in, and pauses the game. A key or a finger that was
  already down when it opened does nothing there, and a verdict that's due waits for it to close.
- A sound plays at its moment or not at all, so a visit's first haul by touch may be silent.
- Progress is saved in the browser. A save that's lost or damaged starts afresh as a whole,
  unexplained.

Nine evenings are laid out by hand, and tell the courtship. Each one after that is invented from its
number, and isn't screened for being too easy: a few yield to one well-timed haul, and a few have a
very thin beam. The game is played by eye and in real time, and has no mode for playing without the
picture.

## Planting a rumor

- An evening's **rumor** is two or three different words from its notes, and one or two other words
  are **secret**. Words match by spelling, in either note, ignoring capitals and closing
  punctuation. An invented evening's rumor is an adjective and a noun, and the search tries those
  from different notes first.
- Once both notes have their hearts, the evening, its verdict and its entry in Letters offer **Plant
  a rumor**. A rumor try has no bell, and every copy of a rumor word or a secret is marked, with a
  ring or a black bar. R and Try again stay with the rumor. A button leaves it, and so does changing
  evening or reloading.
- The rumor is planted exactly if, in one rumor try, the notes arrive with every rumor word read and
  no secret read. Other words don't matter.
- The verdict stitches the rumor in its own order, with a patch for each word, however little. Each
  is in its first reader's color, and blank if it's unread. The verdict says who read any secret,
  and tells what came of the rumor only on success.
- Planting wins the evening's **thimble** for good. Letters counts the thimbles, and keeps each
  rumor's patches from its first planting, with its line. Ordinary tries and Show me plant nothing.
- A rumor try never changes hearts, letters, ordinary gossip or which evenings are open.
- A rumor is offered only with a checked crossing that plants it, which Show me plays. It still does
  if any one press or release comes 0.1 s early or late, and just holding on plants it from at most
  one start in ten. All nine story evenings have a rumor, and so do most invented ones. One that has
  none says so, once both its notes have their hearts.
- That check takes about a second, in the background, and the page says "Thinking up a rumor…" until
  it's done. Tonight's goes first, and then those that you've scrolled to in Letters.
- If the save is lost during a rumor try, planting saves nothing.

## The rules that it keeps

A **tick** is the game's step of time, a sixtieth of a second. A **round** is the 12 seconds after
which a courtyard repeats. The **album** is the save, with each evening's hearts, gossip and
thimble.

The proofs are about the code in site/src/rules, apart from a few about the whole page in app.stet.
These gaps apply to every rule below:
- The proofs say nothing of a call that panics, or of what's drawn.
- It's only tested that ticks keep real time, and that the browser keeps the album.
- The compiler checks that an album's evenings change only by recording a try or planting a rumor.
  Nothing checks that the whole album is never replaced, and a save that's edited by hand can have
  any hearts, gossip and thimbles.
- It's only tested that a try stays the kind that it began as: ordinary, a rumor try or Show me.

**The two strands always move equal distances in opposite directions.**
- Proved: both notes do, and so does every word on them. The line moves only while it's hauled, and
  at a steady pace.
- Only tested: that the page hauls only while you hold.

**A note is read only through an open shutter with a clear view.** A word is in view if its middle
is.
- Proved: a word is read only at a tick when its reader's shutters are open, it's within their gaze
  and no sheet hides it. Shutters are open for just their share of each period, a gaze covers
  exactly its triangle, and a sheet that touches the line of sight hides the word.
- Proved the other way too: a note stays unseen until the first tick at which any word of it is in
  view, and no longer. A neighbor who isn't busy with a word never passes up an unread one in view.
- Proved: no word is read twice, and a neighbor finishes one word before beginning another, unless
  that's the first word to be seen of its note.
- Only tested: where words are on their paper, where a sweeping gaze or a moving sheet is, that a
  sheet hides nothing that it doesn't cover, and that the widest word goes first.

**Gossip uses only words actually seen.**
- Proved: the gossip has each glimpsed word once, in the order written, told by its reader. A word
  loses only its closing punctuation mark. A teller's share is all of their words and no others. If
  a note is unseen, all the gossip comes from the other one.
- Proved: a word shares the next one's patch exactly if it's little and the word after it in its
  note was read too, so no patch skips a word or crosses to the other note. Sewing the patches
  loses, adds and moves no word, and changes no teller.
- Proved: recording a try replaces that evening's gossip, unless the try caused none.
- Only tested: which words are little, the order of a teller's share, that Letters has the verdict's
  patches and colors, and that an old save keeps its own patches.

**Every courtyard is checked for a safe crossing.** Each time an evening is opened, a search
proposes a crossing, and the game plays it through by its own rules.
- Proved: the page begins no try in a courtyard that hasn't passed. In one that has, nobody can see
  any word before you set out, or at any tick of the crossing. That crossing goes all the way and
  wins all three hearts, since the bell is set from its length.
- Not proved: that a person's hands can follow it. The search leaves a margin, and it's tested that
  the first nine crossings still work if they start a twentieth of a second early or late.
- Proved: opening an evening comes to an end, after trying at most 1,000 invented courtyards.
- Only tested: that it ends with a courtyard, and not a panic, for evenings 1 to 59 and random ones
  far beyond. If no invented one will do, the notes get the second evening's courtyard, which is
  checked like any other, and tested with every pair of invented notes.
- Only tested too: that **Show me** follows the checked crossing, and that none of the first nine
  evenings can be crossed unseen by just holding on, from starts a twentieth of a second apart.

**Only notes that arrive unseen win hearts and become letters.**
- Proved: a note wins its heart exactly if it arrives unseen. The third heart is won exactly if both
  do so by the bell, on a clock that counts every tick from the first haul.
- Proved: the page records only hearts and gossip that the rules gave to one try. Recording adds
  just those hearts, and takes none away. The latest open evening is the first without a heart.
- Proved: the correspondence lists each evening that's been reached and played, once and in order.
  It has a letter exactly if that note has won its heart, and the letter is that evening's note. It
  has an afterword exactly if it has both letters.
- Only tested: that the try that's recorded is the one you just played, when it arrives, under its
  own evening and bell; that the buttons stop at the latest open evening; joining a note's words
  into a letter; which afterword is shown; and the count on the Letters button.

**A thimble is won only by a rumor try that arrives with every rumor word read, and no secret.**
- Proved: the rules give a thimble exactly then. The page saves one only in a rumor try that isn't
  Show me, and it's the one that the rules gave that try. No later try changes it.
- Proved: a rumor has one patch for each of its words, in its own order. A patch is blank exactly if
  no copy of its word was read, and otherwise belongs to the first reader.
- Only tested: which words count as copies; that the page does save a thimble on arrival, under its
  own evening; that every reader of a secret is named; and the count of thimbles.

**A rumor try never changes hearts, letters, ordinary gossip or which evenings are open.**
- Proved: the page records hearts and gossip only in an ordinary try that isn't Show me, and
  planting changes nothing in the album but that evening's thimble.

**Every rumor on offer has been checked for a crossing that plants it.** A story evening's crossing
is written by hand, and a search proposes an invented one's. The game plays each through by its own
rules before offering the rumor.
- Proved: a rumor passes only if its crossing wins the thimble, in that evening's own courtyard. The
  compiler checks that only a rumor that has passed can be offered or played.
- Proved: it has also passed two checks for fairness. One moves each press or release in turn, by up
  to 0.1 s, and must still plant it. The other just holds on from each tick of a round, and may
  plant it at most one time in ten.
- Only tested: that those two checks measure what they should, and that presses and releases become
  the right hauls. A plain model repeats both for evenings 1 to 29, and each of those has a rumor.
- Only tested too: that a rumor is offered just when both notes have their hearts, on its own
  evening, and that Show me follows its crossing.
- Not promised: that the search finds a fair rumor wherever there is one. Measured once, it found
  one for 480 of the first 500 invented evenings. The first evening without one is evening 42.

**The picture shows what the rules use.** This is only tested.
- At three moments on each of evenings 1 to 11, every window, dial, beam, sheet, word and cross is
  read back and compared with the rules. A rumor's marks are read back on evening 1.
- Through a round of evenings 1 to 11, a beam is bright just while its shutters are open, and
  shutters knock as they begin to stir.
- Chromium measures the shutters, sheets and words of evenings 8 and 9. It checks that each try
  begins with the whole picture on the screen, in five sizes of window.
- At two widths of phone, evening 11's patches aren't cut off, and have cross-stitches only between
  them.
- The only colors that are tested are those of the crosses, one rumor's patches and two patches of
  gossip.

**What a player needs is on the screen.** This is only tested, on touch screens that Chromium
emulates.
- On a sideways phone from 568 by 320 up, every try begins with the whole picture on the screen, and
  the clock or the rumor beside it. That's measured on evenings 1 to 12, at hundreds of sizes, and
  with wider letters too.
- Every verdict opens with its headline and any hearts on the screen, even if its buttons are then
  out of sight, and its main button has the keyboard. All six headlines are measured, on phones held
  both ways.
- Every entry in Letters fits from 320 wide up. The first 113 are measured, each with a thimble.

**While Letters is open the try stands still, and only a fresh press closes it.** This is only
tested.
- Space, Enter, Escape, Tab, R, a finger and the mouse are each held as it opens. It's opened
  before, during and just after a crossing, the player's own and Show me's.

**No sound is saved up to be played later.** This is only tested.
- A script listens to what reaches the speakers, after a first haul by touch, and after the browser
  has stopped the sound during each kind of try. No test checks the tunes themselves.

## The code

| In site/src | What's there |
|-|-|
| rules/ | The line, sight, crossings, gossip, rumors, the searches and the story, with no vars or views |
| game.stet, hands.stet, sound.stet | The state and the clock, the held keys and fingers, and the music box |
| offers.stet | Which rumors are on offer, and the worker that checks them |
| picture/ | The SVG courtyard |
| panels/ | The HTML round it |

Of Stet's own parts, it uses the look, the icons and the dialog. It leaves widgets/shortcuts, which
runs a command at a press, because hauling needs the release too and the only other key is R. It
leaves toasts, because a glimpsed word belongs at its reader's window. The verdict isn't a dialog,
so that the letters and the other evenings stay within reach.
