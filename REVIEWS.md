# Reviews

## 2027-01-09, of commit 842a8f9

I played the built page in Chromium with a mouse, touch and keys, and found three bugs, all of
layout. I found none in the rules.

### What I tried

- Random play in two tabs, with reloads and keys pressed in mid-air: 281 changes asked for, of which
  82 were crossings out and 80 were refused. Each verdict, landing, score, save and kept refusal
  agreed with a model of my own, and today's picture stayed the same.
- Double presses on Cross it out, a refused deed, Notebook, Start over and the dialogs' buttons.
  Arrow keys and Escape with dialogs open.
- Storage that's blocked or full, a save that's cut short or edited, a missed save, and a killed
  browser.
- Pictures of both ends of every swing in the winning game, and of every future with the wrong
  gifts. Windows from 320 to 1920 wide.

### Bugs, worst first

1. **In a window from 897 to about 970 wide, the picture covers the story.**
   - Input: open a new game at 900 by 700, or on a tablet at 912 by 1368. Any height over 512 does.
   - Right: the leaf can be read and the buttons pressed, as at 896 and 1024 wide. The leaf has the
     game's one rule, its clues and its choices.
   - Seen: at 900 the picture lies 74 pixels over the leaf, and hides the start of each line beside
     it. "Today" reads "y", and the rule begins "back of each swing". Scrolling can't uncover them.
     The leaf in turn covers most of Swing forward, which takes no presses there, and the future's
     "30 yr" and "60 yr" marks are pale on cream. At 912 the numbers that match the things to their
     pins are hidden too. At 960, half of a common screen, the overlap is 14 pixels and the words
     are clear.
2. **On a smaller phone on its side, Seeds and the clue are cut off.**
   - Input: at 667 by 375, swing back an hour and pick the furled umbrella. The leaf overflows as
     much at 640 by 360.
   - Right: the clue wraps and all three gifts show, as at 844 by 390. Two of the six troubles need
     seeds.
   - Seen: the third button shows only its icon and an "S", and the clue's first line runs off the
     edge. The leaf has to be scrolled 47 pixels sideways.
3. **At 568 by 320, the picture and the swing buttons are never in sight together.**
   - Input: open the page at that size, which is the smallest phone on its side.
   - Right: README.md says of a phone, "On its side, the picture and the four swing buttons are in
     sight together."
   - Seen: the picture alone is 343 high. The first screen shows neither Wren nor a swing button.

### For the owner to decide

README.md names the first four, and I saw each happen.

- **After a failed save, another tab's smallest move wins.** With storage full, I saved Biscuit. I
  then made room, and pumped once in a second tab. The first tab played on but never saved again,
  and a reload lost its change. Its notice says only that the changes couldn't be saved, and not
  that they now never will be.
- **A save that can't be read, or that would show today, starts afresh without a word.** One unknown
  name among its surprises is enough. I saw this only with saves that I'd cut or edited, but a later
  change to the history could do it to a real one.
- **A tab that has missed a save drops her change without a word.** I hid the letter in the
  umbrella, and she was put at Today with no acceptance, refusal or notice.
- **A killed browser loses recent play.** Killed a second after Biscuit was saved, it reopened at
  "0 of 6 put right".
- **On a phone, tapping a pin often leaves its choices below the screen.** From the top of the page
  that's so for 12 of the 20 pins at 390 by 760, and 5 at 844 by 390. Try it does bring them into
  sight.
