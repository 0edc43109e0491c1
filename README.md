# Notes on the Clothesline

This is a small game of timing. Mira and Teo share one looping clothesline. Hauling it carries her
note across the courtyard and brings his back, past neighbors who would love to read them. You try
to get both notes across unseen, by stopping them behind the laundry whenever someone looks out.
Notes that arrive unseen are kept as a correspondence, and any words that are glimpsed get stitched
into the evening's gossip.

It's a web page of HTML and SVG, written in Stet. Stet's pages are experimental, and this one has
been tried only in Chromium. It's played by eye and in real time, and has no mode for playing
without the picture.

## Run it, and win the first evening

Run this in the project's folder, and open the address that it prints, http://127.0.0.1:8080.

    stet run --watch

Signora Bruna looks out for about two seconds in every six, and one sheet hangs in her way.

1. Press R to start over. Her shutters are open.
2. As soon as they close, hold Space. The clock starts, and the notes set out.
3. Let go when the clock says 3.5 s. Both notes are behind the sheet as she looks out again.
4. When the clock says 6.0 s, her shutters have closed. Hold Space until the notes arrive.

The verdict says "Nobody saw a thing" and "Both unseen by the bell (9.5 of 10 s)". You've won all
three hearts, and **Next evening** takes you on.

## How to play

- **Hold** Space, the button or anywhere on the picture to haul. **Let go** to stop. R starts over.
- Lamplight shows what a neighbor can see, and a dashed outline shows where it's going to fall. Stop
  behind laundry, or in its shadow.
- The shutters are open while their dial's hand is in the bright slice, and they rattle just before.
- An evening has three **hearts**: one for each note that arrives unseen, and one for getting both
  there unseen by the supper bell. The clock starts at your first haul. Hearts add up over your
  tries, and one is enough to open the next evening.
- **Show me** plays a safe crossing, which wins nothing. **Letters** has the correspondence, and
  pauses the game. The verdict can be put aside, to look at the picture.
- Once both notes have their hearts, you can **Plant a rumor**. Let the neighbors read each ringed
  word, but no blacked-out secret, and you win the evening's **thimble**.

Nine evenings are laid out by hand, and tell the courtship. Each one after that is invented from its
number. Your progress is saved in the browser.

## What's proved, and what's only tested

Stet's prover has shown that these hold for every courtyard and every way of hauling:
- The two strands always move equal distances in opposite directions.
- A note is read only through an open shutter with a clear view.
- Gossip uses only words that were actually seen.
- No try begins in a courtyard that hasn't been checked for a safe crossing, and no rumor is offered
  without a crossing that plants it.
- Only notes that arrive unseen win hearts, and only a planted rumor wins a thimble.

What you see, hear and press is only tested. It's also only tested that the game keeps real time,
that the browser keeps your save, and that a courtyard is found for every evening.

The proofs have these gaps, which apply to every rule below:
- They say nothing of a call that panics.
- The compiler checks that a save's evenings change only by recording a try or planting a rumor.
  Nothing checks that the whole save is never replaced, and one that's edited by hand can have any
  hearts, gossip and thimbles.
- It's only tested that a try stays the kind that it began as: ordinary, a rumor try or Show me.

## The rules in full

You don't need these fine points to play. A **tick** is the game's step of time, a sixtieth of a
second, and a **round** is the 12 seconds after which a courtyard repeats.

### The line

It's proved that every word moves with its strand, and that the line moves only while it's hauled,
at a steady pace. It's only tested that the page hauls only while you hold.

### Being read

A word is in view if its middle is. Each neighbor reads about three words a second, widest first. A
note's first word to be read leaves a small cross there, in the reader's color.

These are proved:
- A word is read only at a tick when its reader's shutters are open, it's within their gaze and no
  sheet hides it. Shutters are open for just their share of each period, a gaze covers exactly its
  triangle, and a sheet that touches the line of sight hides the word.
- A note stays unseen until the first tick at which any word of it is in view, and no longer, even
  if the neighbor is busy with another word.
- Apart from that, a neighbor finishes one word before beginning another. One who isn't busy never
  passes up an unread word that's in view, and no word is read twice.

It's only tested where words are on their paper, where a sweeping gaze or a moving sheet is, that a
sheet hides nothing that it doesn't cover, and that the widest word goes first.

### Gossip

Gossip is sewn from **patches**, and each word on a patch has its own reader's color. Cross-stitches
go only between two patches in a row. The **little words** are a, the, my, your, at, in, of and on,
ignoring capitals.

These are proved:
- The gossip has each glimpsed word once, told by its reader, in the order written: Mira's words and
  then Teo's. A word loses only its closing punctuation mark. If a note is unseen, all the gossip
  comes from the other one.
- A teller's share is all of their words and no others.
- A word shares the next one's patch exactly if it's little and the word after it in its note, on
  whichever line, was read too. So a patch can run on, as in "of your scandalous", but never takes
  in an unread word, skips one or crosses to the other note.
- Sewing the patches loses, adds and moves no word, and changes no teller. A little word whose next
  word is unread just ends its patch.
- Gossip doesn't add up. Recording a try replaces that evening's gossip, unless the try caused none.

It's only tested which words are little, that a teller's share is in the order written too, and that
Letters shows gossip in the patches and colors that its verdict had.

### Hearts and letters

These are proved:
- Each of the three hearts is won exactly as "How to play" says, on a clock that counts every tick
  from the first haul.
- The page records only hearts and gossip that the rules gave to one try, and only in an ordinary
  try that isn't Show me. Recording adds just those hearts, and takes none away. The latest open
  evening is the first without a heart.
- The correspondence lists each evening that's been reached and played, once and in order. It has a
  letter exactly if that note has won its heart, and the letter is that evening's note. It has an
  afterword exactly if it has both letters.

These are only tested:
- The try that's recorded is the one you just played, when it arrives, under its own evening and
  bell. One that's given up leaves nothing, not even gossip.
- The buttons stop at the latest open evening, and the Letters button counts the letters.
- A letter is its note's words joined together, and each evening shows its own afterword.

### Safe crossings

Each time an evening is opened, a search proposes a crossing, and the game plays it through by its
own rules. Invented evenings aren't screened for being too easy: a few yield to one well-timed haul,
and a few have a very thin beam.

These are proved:
- The page begins no try in a courtyard that hasn't passed. In one that has, nobody can see any word
  before you set out, or at any tick of the crossing. That crossing goes all the way and wins all
  three hearts, since the bell is set from its length.
- Opening an evening comes to an end, after trying at most 1,000 invented courtyards.

These are only tested:
- Opening ends with a courtyard, and not a panic, for evenings 1 to 59 and random ones far beyond.
  If no invented one will do, the notes get the second evening's courtyard, which is checked like
  any other, and tested with every pair of invented notes.
- The first nine crossings still work if they start a twentieth of a second early or late. The
  search leaves such a margin, but it isn't proved that a person's hands can follow every crossing.
- Show me follows the checked crossing.
- None of the first nine evenings can be crossed unseen by just holding on, from starts a twentieth
  of a second apart.

### Planting a rumor

An evening's **rumor** is two or three different words from its notes, and one or two other words
are **secret**. Words match by spelling, in either note, ignoring capitals and closing punctuation.

The evening, its verdict and its entry in Letters all offer the rumor. A rumor try has no bell, and
every copy of a rumor word or a secret is marked, with a ring or a black bar. R and Try again stay
with the rumor. A button leaves it, and so does changing evening or reloading.

The verdict says who read any secret, and tells what came of the rumor only on success. Letters
counts the thimbles, and keeps each rumor's patches from its first planting, with its line.

These are proved:
- The rules give a thimble exactly if, in one try, the notes arrive with every rumor word read and
  no secret read. Other words don't matter.
- The page saves a thimble only in a rumor try that isn't Show me, and it's the one that the rules
  gave that try. No later try changes it.
- Planting changes nothing in the save but that evening's thimble. So a rumor try never changes
  hearts, letters, ordinary gossip or which evenings are open.
- A rumor has one patch for each of its words, however little, in its own order. A patch is blank
  exactly if no copy of its word was read, and otherwise belongs to the first reader, whose color it
  takes.

It's only tested which words count as copies, that the page does save a thimble on arrival and under
its own evening, that every reader of a secret is named, and that the thimbles are counted rightly.

### Which rumors are offered

All nine story evenings have a rumor, with a crossing that's written by hand. An invented evening's
rumor is an adjective and a noun. A search proposes it and its crossing, and tries those from
different notes first. The search can miss a fair rumor. Measured once, it found one for 480 of the
first 500 invented evenings, and the first without one is evening 42. Such an evening says so, once
both its notes have their hearts.

The game plays each crossing through by its own rules before it offers the rumor. That takes about a
second, in the background, and the page says "Thinking up a rumor…" until it's done. Tonight's goes
first, and then those that you've scrolled to in Letters.

These are proved:
- A rumor passes only if its crossing wins the thimble, in that evening's own courtyard. The
  compiler checks that only a rumor that has passed can be offered or played.
- It has also passed two checks for fairness. One moves each press or release in turn, by up to
  0.1 s either way, and must still plant it. The other just holds on from each tick of a round, and
  may plant it at most one time in ten.

These are only tested:
- Those two checks measure what they should, and presses and releases become the right hauls. A
  plain model repeats both for evenings 1 to 29, and each of those has a rumor.
- A rumor is offered just when both notes have their hearts, on its own evening, and in a rumor try
  Show me follows its crossing.

### Saves

These are only tested:
- A save that's lost or damaged starts afresh as a whole, unexplained. If it's lost during a rumor
  try, planting saves nothing.
- Gossip that's already saved keeps the order and the patches that it has.

### Keys and the pause

These are only tested:
- While Letters is open the try stands still, and a verdict that's due waits for it to close.
- A key or a finger that was already down when Letters opened does nothing there, so only a fresh
  press closes it.
- A Space that's held on into the verdict doesn't press its button, or haul the next try.

### Sound

These are only tested:
- A sound plays at its moment or not at all, so a visit's first haul by touch may be silent. That
  holds even if the browser stops the sound in the middle of a try.
- Through a round of evenings 1 to 11, shutters knock as they begin to stir.
- The pitches of the closing tunes, the bell and the sounds for words are checked on evening 1. No
  test checks the waltz's.

### The picture and the screen

It's only tested that the picture shows what the rules use:
- At three moments on each of evenings 1 to 11, every window, dial, beam, sheet, word and cross is
  read back and compared with the rules. A rumor's marks are read back on evening 1.
- Through a round of evenings 1 to 11, a beam is bright just while its shutters are open.
- Chromium measures the shutters, sheets and words of evenings 8 and 9.
- The only colors that are tested are those of the crosses, one rumor's patches and two patches of
  gossip.

It's also only tested, in Chromium and on the touch screens that it emulates, that what a player
needs is on the screen:
- Every try begins with the whole picture on the screen. That's measured in five sizes of window.
- On a sideways phone from 568 by 320 up, the clock or the rumor is beside the whole picture. That's
  measured on evenings 1 to 12, at hundreds of sizes, and with wider letters too.
- Every verdict opens with its headline and any hearts on the screen, even if its buttons are then
  out of sight, and its main button has the keyboard. All six headlines are measured, on phones held
  both ways.
- Every entry in Letters fits from 320 wide up. The first 113 are measured, each with a thimble.
- At two widths of phone, evening 11's patches aren't cut off, and have cross-stitches only between
  them.

## The code

    stet prove          # proves the claims
    stet test --scripts # runs the tests, and the scripts, which need python3 and Chromium
    stet release        # writes the site to site/dist

The proofs are about the code in site/src/rules, apart from a few about the whole page in app.stet.
The code calls the save the **album**.

| In site/src | What's there |
|-|-|
| rules/ | The line, sight, crossings, gossip, rumors, the searches and the story, with no vars or views. aim.stet says how each kind of try is judged |
| app.stet, app.css | The page and its layout, with the rules for narrow and short windows |
| game.stet | The try that's being played, its clock and the save |
| hands.stet | The held keys and fingers, and what becomes of them when the screen changes |
| sound.stet | The music box |
| offers.stet | Which rumors are on offer, and the worker that checks them |
| picture/ | The SVG courtyard |
| panels/ | The HTML round it: the masthead, the desk, the verdict and Letters |
| parts/ | What several panels share: note cards, winnings, gossip's patches and the offer of a rumor |
| player.tests, saves.tests, routes.tests | What the page tests share: a player's steps, saves to begin from and ways across |

A module's tests and styles are beside it, in files of the same name. The folder **test/** has
scripts that play the built site in Chromium, for what a page test can't ask about: sound, painted
styles, real presses and many sizes of screen. They drive it through test/support/browser.py. Stet
writes proofs/ and saved/, which keep slow proofs and the shapes of earlier saves.

Of Stet's own parts, it uses the look, the icons and the dialog. It leaves widgets/shortcuts, which
runs a command at a press, because hauling needs the release too and the only other key is R. It
leaves toasts, because a glimpsed word belongs at its reader's window. The verdict isn't a dialog,
so that the letters and the other evenings stay within reach.
