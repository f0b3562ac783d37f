# Higher on the Swing

A picture-book puzzle on a canvas. At the back of Wren's swing it's an hour ago, and at the front
it's an hour from now. Each pump takes her further, up to sixty years, and the further ahead she
sees, the worse Linnet Street looks. At the back of a swing you may alter one thing, so long as
nothing that she can see today would change. So you hide letters, savings and seeds where they'll
come to light only later.

**Pump higher** to see the next trouble, **Swing back**, and pick a numbered thing to alter. The
arrow keys work the swing too, and the ruler goes to any time that she has reached. There are six
troubles to put right, three hints for each, and ten surprises for those who hide the wrong thing.
**Secrets** shows where her gifts lie, and the **Notebook** shows how her plan fits together,
and lets you cross a change out.

It's written in Stet, whose pages are experimental. It has been tried only in Chromium.

    stet run --watch                 # serves it at http://127.0.0.1:8080
    stet prove --thorough
    stet test --thorough --scripts   # this needs Chromium and Python
    stet release                     # writes the site to site/dist

## The rules of the game

- **A refusal doesn't use up the swing's one change.** Only an accepted change does, and it sends
  her forward at once.
- **A change can be undone,** at the back of a swing to the same time. That counts as the swing's
  one change, and is refused like any other if today would show it. So is swapping a gift.
- **What's visible is the 34 features** in `rules/street.stet`. What's inside an umbrella, a sack or
  a wall isn't, and nor is what people know. The time between a change and today may look different.
  **What she can see today** lists only the 11 sights that are there, so it leaves out such facts as
  the open gate and the bare green.
- **A surprise needs a stop.** It doesn't count if she only swings past it.
- **The bench takes the library's whole fund** ten years ago, so savings that are found before then
  never help with the roof.
- **A killed browser may lose its last minute** of play, since the game is in ordinary local
  storage.

## Following her secrets

- **Secrets** shows each gift that lies hidden at the stop where she hangs still, in the picture and
  in words. That's every stop from her hiding it until before it's found. It's the reader's view, so
  it changes no verdict and no refusal's close-up. It's off at each load, and after Start over in
  any tab. With it off, today's picture is the same whatever she has changed or been refused.
- **A trail,** in the notebook, shows a standing gift when she hid it and when it's found, with all
  her changes as they now stand. It scrolls into view as it opens.
- **What rests on a change** is what taking back that change alone would do. It "Keeps today the
  same" if that would be refused, is "Needed for" any troubles that would return, and otherwise
  "Nothing rests on it yet".
- **A refused gift, deed or swap is kept** once, until she makes that change. A refused taking back
  isn't. Each shows the facts that it would break now, or "Would work now". Those that are still
  blocked are marked in the past, and can be pressed. They're saved with the game, reach other tabs
  and go at Start over. A game that was saved before there were any opens whole.
- **When a change frees kept refusals,** the future where she lands names just those, until she
  moves on. If she pumps in mid-air, that's the higher future. **Try it** swings her back with the
  thing picked, and she makes the change herself.
- Whatever the page says of trying or taking back a change is what the swing would answer then.
- When Wren is ready for the motorway but too much is lost, both ends of the sixty-year swing name
  the troubles that are left, in place of the hints.

## Crossing a change out

- **Cross it out,** beside each standing change in the notebook, takes that change back in one
  press. The notebook closes, and she ends at the future that matches the change's time.
- **It's an ordinary swing's one change,** wherever she is, even in mid-air. The picture cuts to the
  back of that swing, the change is taken back and saved there, and she swings forward. She stops
  nowhere on the way, so only where she lands counts for a surprise.
- **A change that "Keeps today the same" is refused,** since today never changes. The refusal opens
  over the notebook and shows the fact that would break. She stays where she was, and nothing is
  kept.
- It alters no other change. It loses no kept refusal, no height that she has reached and no
  surprise that she has seen.
- A crossed-out gift leaves Secrets, and its trail goes. A crossed-out change isn't kept as a
  refusal, and can be made again.

## Two windows

- **Another window never costs her a change without her being told.** Two saves at one moment can't
  always both be kept. Either her change stands in the saved game, or the window where she asked for
  it says, "The game moved on in another window, so your last change wasn't kept."
- That notice stays until it's dismissed or she next asks for a change, and no "Accepted" is left
  beside it. Where it lies over the leaf, the leaf can scroll clear of it.
- Undoing or swapping a change later in another window brings no notice. Nor does starting over
  there, even at the same moment.
- A tab that has missed another's save takes it up at her next move or stop, or when the notebook is
  opened. It drops a move to a height that the other hasn't reached. It also drops a change that she
  asks for or crosses out then, with the notice, unless the other has made that very change.
- Only a change gets the notice. A height, a kept refusal or a surprise can still be lost to a save
  at the same moment.
- To tell an undoing from a save that never knew of the change, the saved game counts how often it
  has been started over and each thing altered since. One that has no counts opens whole.

## Fitting the window

These hold in any window that's at least **320 wide and 280 high**.

- The leaf is clear of the picture, the ruler and the swing buttons.
- Every clue and choice fits the leaf's width, and neither the leaf nor the page scrolls sideways.
- On a phone on its side, **from 640 wide** and up to 512 high, the picture and all four buttons are
  in sight together, and no pins overlap. A narrower one scrolls down to its buttons.
- Pressing a pin, or Try it, brings that thing's name, clue and choices into sight. Where they can't
  all fit, the choices come first. If they're in sight already, nothing scrolls.

## The rules that it keeps

These are proved, though no proof rules out a crash or a hang. All but the last are about the rules
in `site/src/rules`, and not about the page that uses them.

- **Today never changes.** After any accepted changes, every visible fact of today is as it first
  was. That's checked on every change and on every saved game, by playing history through again, and
  the proof is that nothing gets past the check.
- **A refusal is honest.** A change that she can reach is refused just when it would break a visible
  fact of today. The refusal names those facts and no others, and comes with today as it would have
  been. Her changes and the swing stay as they were.
- **Each scene is recomputed from all the accepted changes.** History is replayed up to the scene's
  own time, with every event once and in order. Every standing change up to then is made, at the
  time that she swung back to, and no other is. That the scene is just the street which they leave
  is only tested.
- **One thing, at the back.** A change is accepted only at the back of a swing to its own time, and
  only once in that swing. It alters one thing in a way that suits that thing, and all the other
  changes stand. At the back of each new swing she may try any change of that time, or swap one, or
  take one back.
- **The two ends match.** From the past she always goes to the future that's equally far from today,
  and there's no other way into the future. A higher swing goes further, and she gains a new height
  only by a swing that high.
- **A saved game resumes whole or not at all.** Once it has been read, it gives back all of her
  changes and her height, unless a change makes no sense or would show today. Her kept refusals
  come back with them, apart from any that she couldn't ask for again.
- **The notebook foretells what the swing would answer.** "Would break" has just the facts that a
  refusal would name. A change "Keeps today the same" just when taking it back would be refused.
  Otherwise it's "Needed for" just the troubles that would return. A kept refusal is still blocked
  just when it would be refused again, and is freed just when it was blocked and no longer is.
- **A refused gift or deed is kept** once, until she makes that change. Nothing else is kept, and
  swinging loses none.
- **Crossing out costs her just that change.** From any stop, she can cross out a standing change at
  a height that she has reached. It's taken back at the back of a swing to its own time, unless
  today would show that. Then it's refused with those facts, and nothing changes. Either way her
  other changes, her kept refusals and her height stay the same.
- **Secrets and the trails agree.** A gift is counted as hidden from the time that she hid it until
  just before its trail says that it's found. That each gift has the right trail is only tested.
- **A lost change can be told from an undone one.** If two windows play on from one save and hers is
  written over, her change counts as lost just when the other's game doesn't have it. No save that
  follows from hers makes it count as lost, even a Start over, unless a count has been edited to the
  largest number there is. That the page makes this check, and shows the notice, is only tested.
- **Start over waits for her yes.** This rests on Stet's experimental model of a page.

The proofs don't cover what each event and change does to the street, or whether a trouble counts as
put right. Nor do they cover what the page shows, where its buttons send her, her surprises, or that
her game gets saved and reaches other tabs. So these are only tested:

- **That the history is right.** `rules/model.tests` has a second account of the puzzle, with no
  history in it. For each of the 81,920 sets of changes that can stand, the two agree on all 13
  scenes, the gifts that lie hidden in each, what each gift becomes, what rests on each change, and
  the troubles that are left when Wren is ready. They agree on the verdict for every change, after
  each of the 80 ways to take the chances that today could show, and after random play with the
  rest.
- **That the picture is of the right street.** Five games that have all 61 sights are swung to every
  stop, and one pixel of each sight says whether it's drawn. Every page test also checks that the
  views are given each stop's own scene. The rest of each drawing has only been looked at.
- **That a refusal shows its fact.** For each of the 18 ways to spoil today, the fact's pixel is
  inside the frame, and in one close-up but not the other.
- **That Secrets and the trails are drawn.** In the winning game, one pixel of each hiding place
  agrees with the list at all 13 stops, and is a new game's today with Secrets off. Every gift that
  can stand is in its first close-up, and what it became is in its second.
- **That the page says what the rules foretell.** The notebook is read back in three games with
  every gift and deed kept or standing. So are the marks, what's freed and for how long, and Try it.
- **That Cross it out does as it says:** at both ends of a swing, from today, in mid-air, in two
  tabs, by keyboard, and when it's refused.
- **That the hints work.** Each answer is followed from its words alone, and the lengths of time in
  the clues and hints are held to the history. The rest of their words have only been read.
- That the two ends are drawn as mirror images, that each pin stands near its thing, and that each
  leaf tells of its own time.
- That each trail opens in sight, that no tag covers a placard, and that no gift covers grown Wren.
- That a change leaves alone all that came before it, and that accepted changes can always be undone
  in reverse order.
- That a tab doesn't erase a save that it hasn't heard of, and that a failed save is made good.
- That she's told of a lost change, and of nothing else, in 54 meetings of a change and another
  window's save. The tests hand each save over, so no real race is run.
- That Start over leaves nothing of the last game but the count of restarts, and that each dialog
  opens at its heading.
- That every canvas is painted again after Chromium's graphics process is ended. That's the script
  `test/graphics_restart.py`, which allows two frames and doesn't time them.
- That with less motion no frame shows a stop on the way.
- That the page fits its window, at 187 set sizes and 100 that are drawn at random. That all
  that's on the leaf fits its width, at every stop, where each layout's leaf is narrowest.
- That each pin brings its thing into sight, in seven windows.
- The controls, writing and reading a saved game, its surprises, and the keyboard at 390 by 760 and
  844 by 390. No test listens to the sound.

If you move or recolor a sight or a gift, or change a wash over the picture, update
`paint/helpers.tests`. If you move a hiding place, update `views/secrets.tests`.

## Other things that you'd notice

- A hiding place holds one gift from each time. Her pockets never run out.
- A height that's new to her takes a pump of its own, but no trouble has to be mended first. Pumps
  in mid-air add up, and a swing is always finished before the next begins. Crossing out skips
  the rest of its flight, and any pumps that were waiting.
- Her changes, her height, her kept refusals and the surprises that she has seen are saved in the
  browser. After a reload, or when another tab plays on or has a new refusal to keep, the swing is
  at rest and the hints are hidden again. A saved game that can't be read, or that would show today,
  starts afresh. The Notebook has **Start over**.
- The bottom sack and the library book are soon taken indoors, so their gifts then glow through the
  bakery's window and the cottage's attic.
- If a save fails, a notice says so, and it's tried again at each swing. If another tab saves
  meanwhile, that tab's game is the one that's kept, and this one plays on unsaved until a reload.
- If the device asks for less motion, only the stop that she's going to is painted, and the weather
  stands still.
- If the browser restarts its graphics, every picture and close-up is painted as it was within a
  second of being restored, with no press.
- On a phone, the score shows, no pins overlap and no notice covers Notebook.

## The code

| In `site/src` | |
|-|-|
| `rules/` | The swing, the street, its history, her secrets and the test of a change. It has no vars or views |
| `paint/` | The canvas, which is drawn from shapes alone |
| `views/` | The leaf, the controls, the dialogs and the story's words |
| `play.stet` | The page's state, and the swing's flight |

It uses Stet's look, icons, dialog, toasts and shortcuts. It leaves out extra/undo, since undoing a
change has to pass the rule about today. It leaves out extra/data_table, since the notebook is a few
cards with nothing to sort or filter, and extra/zoomable, since the page paints its own close-ups.
It leaves out extra/tree_view, since a trail opens to two pictures and not to rows to pick from.
