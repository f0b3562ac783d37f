# Higher on the Swing

This is a picture-book puzzle that's played in a web page. At the back of Wren's swing it's an hour
ago, and at the front it's an hour from now. Each pump takes her further, up to sixty years, and the
further ahead she sees, the worse Linnet Street looks. You put its six troubles right by altering
the past, but nothing that she can see today may change. So you hide letters, savings and seeds
where they'll come to light only later.

## How to play

Run `stet run --watch`, and open http://127.0.0.1:8080. The page shows a picture of the street, and
a leaf of the storybook that tells of the time that she's in. Here is a first rescue:

1. Press **Pump higher**. The leaf says "Biscuit is lost".
2. Press **Swing back**, pick the garden gate, and press **Shut the gate**. That's refused with "She
   would see that today", and "Mr Finch's gate stands open." is beside "Mr Finch's gate is shut."
3. Press **Try something else**, pick the furled umbrella, and press **A letter**. She lands at
   "Biscuit is safe", with "1 of 6 put right".

The arrow keys work the swing too, and the ruler goes to any time that she has reached. Each trouble
has three hints, and there are ten surprises for those who hide the wrong thing. **Secrets** shows
where her gifts lie, and the **Notebook** shows how her plan fits together.

## The rules that must always hold

Each rule that begins in bold is proved, here and in the next two sections.

- **Today never changes.** After any accepted changes, every visible fact of today is as it first
  was. That's checked on every change and on every saved game, by playing history through again, and
  the proof is that nothing gets past the check.
- **A refusal is honest.** A change that she can reach is refused just when it would break a visible
  fact of today. The refusal names those facts and no others, and comes with today as it would have
  been. Her changes and the swing stay as they were, so its one change isn't used up.
- **Each scene is recomputed from all the accepted changes.** History is replayed up to the scene's
  own time, with every event once and in order. Every standing change up to then is made, at the
  time that she swung back to, and no other is.
- **She alters one thing, at the back of a swing.** A change is accepted only at the back of a swing
  to its own time, and only once in that swing. It alters one thing in a way that suits that thing,
  and all her other changes stand. In each new swing she may try any change of that time. Swapping a
  gift and taking a change back are changes like any other.
- **The two ends match.** From the past she always goes to the future that's equally far from today,
  and there's no other way into the future. A higher swing goes further, and she gains a new height
  only by a swing that high.
- **A refused gift, deed or swap is kept** once, until she makes that change. Nothing else is kept,
  not even a refused taking back, and swinging loses none.
- **The notebook foretells what the swing would answer.** A kept refusal is still blocked just when
  it would be refused again, and "Would break" has just the facts that a refusal would name. It's
  freed just when it was blocked and no longer is, and then it "Would work now". A standing change
  "Keeps today the same" just when taking it back alone would be refused. Otherwise it's "Needed
  for" just the troubles that would return, or else "Nothing rests on it yet".
- **Secrets and the trails agree.** A gift counts as hidden from the time that she hid it until just
  before its trail in the notebook says that it's found.

## Saving, and other tabs

The browser saves her changes, her height, her kept refusals and the surprises that she has seen.
All its tabs share that game. After a reload, or when another tab saves something new, the swing is
at rest and the hints are hidden again.

- **A saved game resumes whole or not at all.** Once it has been read, it gives back all her changes
  and her height, unless a change makes no sense or would show today, and then it starts afresh. Her
  kept refusals come back too, apart from any that she couldn't ask for again.
- **Start over, in the notebook, waits for her yes.**
- **A lost change can be told from an undone one.** The save counts its restarts, and how often each
  thing has been altered since. If two tabs play on from one save and hers is written over, her
  change counts as lost just when the other's game doesn't have it. No save that follows from hers
  makes it count as lost, unless a count has been edited to the largest number there is.
- Another tab must never cost her a change without her being told. Either it stands in the saved
  game, or her tab says, "The game moved on in another window, so your last change wasn't kept."
  That notice stays until it's dismissed or she next asks for a change, and no "Accepted" is left
  beside it.
- Undoing or swapping her change later in another tab brings no notice. Nor does Start over there,
  even at the same moment. Nor does a height, a kept refusal or a surprise that's lost to a save at
  the same moment.
- A tab that has missed a save takes it up at her next move or stop, or when the notebook is opened.
  It drops a move to a height that the other tab hasn't reached. It drops a change that she asks for
  then, with the notice, unless the other tab has made that very change.
- Start over leaves nothing of the last game but the count of restarts. A save that can't be read
  starts afresh, and an older one that has no kept refusals or counts opens whole.
- If a save fails, a notice says so, and it's tried again at each swing. If another tab saves
  meanwhile, that tab's game is the one that's kept, and this one plays on unsaved until a reload.
- A browser that's killed may lose its last minute of play.

## Crossing a change out

- **Crossing out costs her just that change.** From any stop, she can cross out a standing change at
  a height that she has reached. It's taken back as the one change of a new swing to its own time.
  If today would show that, it's refused with those facts, and nothing changes. Either way her other
  changes, her kept refusals and her height stay the same.
- It takes one press of Cross it out in the notebook, even in mid-air, where it skips the rest of
  her flight and any pumps that were waiting. The notebook closes, the picture cuts to the back of
  that swing, and the change is taken back and saved there. Then she swings to the matching future,
  with no stop on the way. A refusal opens over the notebook instead.
- She keeps the surprises that she has seen. A crossed-out gift leaves Secrets, and its trail goes.
  The change can be made again.

## The rest of the game

- What's visible is the 34 features in `rules/street.stet`. What's inside an umbrella, a sack or a
  wall isn't, and nor is what people know. The time between a change and today may look different.
- An accepted change sends her forward at once. A hiding place holds one gift from each time, and
  her pockets never run out.
- A height that's new to her takes a pump of its own, but no trouble has to be mended first. Pumps
  in mid-air add up, a held key is one pump, and a swing is finished before the next begins.
- A surprise counts only where she stops, and is announced once.
- A kept refusal that's still blocked is marked in the past, and can be pressed. When a change frees
  some, the future where she lands names just those, until she moves on. If she pumps in mid-air,
  that's the higher future. Try it swings her back with the thing picked, and she makes the change.
- Secrets shows each gift that lies hidden where she hangs still, in the picture and in words. It's
  the reader's view, so it changes no verdict and no refusal's close-up. With it off, today's
  picture is the same whatever she has done. It's off at each load, and after Start over in any tab,
  unless this tab hears of that only once the new game has been swung.
- A trail shows a standing gift when she hid it and when it's found, with all her changes as they
  now stand. It scrolls into view as it opens.
- When Wren is ready for the motorway but too much is lost, both ends of the sixty-year swing name
  the troubles that are left, in place of the hints.

## Fitting the window

These hold in any window that's at least 320 pixels wide and 280 high.

- The leaf is clear of the picture, the ruler and the swing buttons. Every clue and choice fits its
  width, and neither it nor the page scrolls sideways. The leaf can scroll clear of a lost change's
  notice.
- On a phone, the score shows, no pins overlap and no notice covers Notebook. On one that's on its
  side, from 640 wide and up to 512 high, the picture and all four buttons are in sight together. A
  narrower one scrolls down to its buttons.
- Pressing a pin, or Try it, brings that thing's name, clue and choices into sight. Where they can't
  all fit, the choices come first. If they're in sight already, nothing scrolls.

## What's proved, and what's only tested

The proofs are of the rules in bold, as `site/src/rules` has them, and not of the page that uses
them. The one about Start over is of the page, and rests on Stet's experimental model of a page. No
proof rules out a crash or a hang.

Everything else is only tested. That includes what each event and change does to the street, that a
scene is just the street which they leave, whether a trouble counts as put right, and that each gift
has the right trail. It also includes all that the page shows, where its buttons send her, and that
it saves her game and tells her of a lost change.

- The history is held to a second account of the puzzle, in `rules/model.tests`. For each of the
  81,920 sets of changes that can stand, the two agree on all 13 scenes, the hidden gifts, what each
  becomes, what rests on each change and the troubles that are left. They agree on every verdict
  after the 80 ways to take the chances that today could show, and after random play with the rest.
  Other tests check that a change alters nothing before it, and that changes undo in reverse order.
- The picture is checked by single pixels: one for each of the 61 sights at every stop of five
  games, for the fact in each of the 18 ways to spoil today, and for each gift in Secrets and in its
  trail. Tests also check that the two ends are mirror images, that each pin is near its thing, that
  no tag covers a placard and that no gift covers grown Wren. The rest has only been looked at.
- The notebook is read back in three games, with every gift and deed kept or standing. Each hint's
  answer is followed from its words alone, and the lengths of time in the clues and hints are held
  to the history. The rest of their words have only been read.
- A change meets another tab's save in 54 ways. The tests hand each save over, so no real race is
  run.
- The page's fit is checked at 187 set sizes and 100 random ones, the leaf's at every stop in four
  narrow windows, and each pin's scrolling in seven windows. The keyboard is tried on two phones.
- `test/graphics_restart.py` ends Chromium's graphics process. It allows two frames for the pictures
  to come back, and doesn't time them. No test listens to the sound.

## The code

    stet prove --thorough
    stet test --thorough --scripts   # needs Chromium and Python, and takes about ten minutes
    stet release                     # writes the site to site/dist

| In `site` | What it has |
|-|-|
| `src/rules/` | The swing, the street, its history and the test of a change. It has no state |
| `src/state/` | This tab's game, the flight, the saves, the notices and what the reader has open |
| `src/paint/` | The pictures, which are drawn from shapes alone |
| `src/views/` | The leaf, the controls, the dialogs and the story's words |
| `layouts.css` | The five layouts, and which windows get each |

Tests sit beside the code that they check, apart from `src/tabs.tests` and `src/layout.tests`. The
spec functions, the model and the tests' own tables are second accounts, so keep them apart from
that code. If you move or recolor a sight or a gift, or change a wash over the picture, update
`paint/helpers.tests`. If you move a hiding place, update `views/secrets.tests`.

The page uses Stet's look, icons, dialog, toasts and shortcuts. It leaves out extra/undo, since
undoing a change has to pass the rule about today, and extra/zoomable, since it paints its own
close-ups. It leaves out extra/data_table, since the notebook has nothing to sort or filter, and
extra/tree_view, since a trail opens to two pictures and not to rows.

## Small print

- Stet's pages are experimental, and this one has been tried only in Chromium.
- "What she can see today" lists only the 11 sights that are there, so it leaves out such facts as
  the open gate and the bare green.
- The bench takes the library's whole fund ten years ago, so savings that are found before then
  never help with the roof.
- The bottom sack and the library book are soon taken indoors, so their gifts then glow through the
  bakery's window and the cottage's attic.
- A second "Accepted" replaces the first, and each dialog opens at its heading.
- If the device asks for less motion, only the stop that she's going to is painted, and the weather
  stands still.
- If the browser restarts its graphics, every picture and close-up is painted as it was within a
  second of being restored, with no press.
