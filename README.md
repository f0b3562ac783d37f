# Higher on the Swing

A picture-book puzzle on a canvas. At the back of Wren's swing it's an hour ago, and at the front
it's an hour from now. Each pump takes her further, up to sixty years, and the further ahead she
sees, the worse Linnet Street looks. At the back of a swing you may alter one thing, so long as
nothing that she can see today would change. So you hide letters, savings and seeds where they'll
come to light only later.

**Pump higher** to see the next trouble, **Swing back**, and pick a numbered thing to alter. The
arrow keys work the swing too, and the ruler goes to any time that she has reached. There are six
troubles to put right, three hints for each, and ten surprises for those who hide the wrong thing.

It's written in Stet, whose pages are experimental. It has been tried only in Chromium.

    stet run --watch                 # serves it at http://127.0.0.1:8080
    stet prove --thorough
    stet test --thorough --scripts   # the page tests need Chromium
    stet release                     # writes the site to site/dist

## Open questions

The brief is silent on these, so here is what the page does.

- **Does a refusal use up the swing's one change?** No. Only an accepted change does, and it sends
  her forward at once.
- **Can a change be undone?** Yes, at the back of a swing to the same time. That counts as the
  swing's one change, and is refused like any other if today would show it. So is swapping a gift.
- **What is visible?** The 34 features in `rules/street.stet`. What's inside an umbrella, a sack or
  a wall isn't, and nor is what people know. The time between a change and today may look different.

## The rules that it keeps

These are proved, for calls that return, in `site/src/rules`:

- **Today never changes.** After any accepted changes, every visible fact of today is as it first
  was. That's checked on every change and on every saved game, by playing history through again, and
  the proof is that nothing gets past the check.
- **A refusal is honest.** A change is refused just when it would break a visible fact of today. The
  refusal names all the facts that would break and no others, and leaves the game as it was.
- **One thing, at the back.** A change is accepted only at the back of a swing to its own time, and
  only once in that swing. It alters one thing, and all the other changes stand.
- **The two ends match.** From the past she always goes to the future that's equally far from today,
  and there's no other way into the future. A higher swing goes further.

These are only tested:

- **Each forward scene is recomputed from all the accepted changes.** No scene is saved. Each comes
  from playing the street's history from its start.
- That the history itself is right: who finds what and when, and what they do with it. The proofs
  take its account of today on trust.
- That a change leaves alone all that came before it, that accepted changes can always be undone in
  reverse order, and that the street can be saved.
- That the words and the picture show what the rules work out. The street's painter is given only
  the visible facts, and tests read back the text and some of the pixels.
- The controls, saving, two tabs, and the fit on a phone. No test listens to the sound.

## Other things that you'd notice

- A hiding place holds one gift from each time. Her pockets never run out.
- A height that's new to her takes a pump of its own, but no trouble has to be mended first. Pumps
  in mid-air add up, and a swing is always finished before the next begins.
- Her changes, her height and the surprises that she has seen are kept in the browser. After a
  reload, or when another tab plays on, the swing is at rest. A saved game that can't be read, or
  that would show today, starts afresh. The Notebook has **Start over**.
- If the device asks for less motion, she goes straight to each end and the weather stands still.

## The code

| In `site/src` | |
|-|-|
| `rules/` | The swing, the street, its history and the test of a change. It has no vars or views |
| `paint/` | The canvas, which is drawn from shapes alone |
| `views/` | The leaf, the controls, the dialogs and the story's words |
| `play.stet` | The page's state, and the swing's flight |

It uses Stet's look, icons, dialog, toasts and shortcuts. It leaves out extra/undo, since undoing a
change has to pass the rule about today. It leaves out extra/data_table, since the notebook is a few
cards with nothing to sort or filter, and extra/zoomable, since the page paints its own close-ups.
