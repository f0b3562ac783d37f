# Reviews

## 2027-01-09, of commit 842a8f9

I played the built page in Chromium with a mouse, touch and keys, and found three bugs, all of
layout. I found none in the rules.

### What I tried

- Random play in two tabs, with reloads and keys pressed in mid-air: 281 changes asked for, of which
  82 were crossings out and 80 were refused. Each verdict, landing, score, save and kept refusal
  agreed with a model of my own, and today's picture stayed the same.
- Double presses on Cross it out, a refused deed, Notebook, Start over and the dialogs' buttons.
  Arrow keys and Escape with dialogs open.
- Storage that's blocked or full, a save that's cut short or edited, a missed save, and a killed
  browser.
- Pictures of both ends of every swing in the winning game, and of every future with the wrong
  gifts. Windows from 320 to 1920 wide.

### Bugs, worst first

1. **In a window from 897 to about 970 wide, the picture covers the story.**
   - Input: open a new game at 900 by 700, or on a tablet at 912 by 1368. Any height over 512 does.
   - Right: the leaf can be read and the buttons pressed, as at 896 and 1024 wide. The leaf has the
     game's one rule, its clues and its choices.
   - Seen: at 900 the picture lies 74 pixels over the leaf, and hides the start of each line beside
     it. "Today" reads "y", and the rule begins "back of each swing". Scrolling can't uncover them.
     The leaf in turn covers most of Swing forward, which takes no presses there, and the future's
     "30 yr" and "60 yr" marks are pale on cream. At 912 the numbers that match the things to their
     pins are hidden too. At 960, half of a common screen, the overlap is 14 pixels and the words
     are clear.
2. **On a smaller phone on its side, Seeds and the clue are cut off.**
   - Input: at 667 by 375, swing back an hour and pick the furled umbrella. The leaf overflows as
     much at 640 by 360.
   - Right: the clue wraps and all three gifts show, as at 844 by 390. Two of the six troubles need
     seeds.
   - Seen: the third button shows only its icon and an "S", and the clue's first line runs off the
     edge. The leaf has to be scrolled 47 pixels sideways.
3. **At 568 by 320, the picture and the swing buttons are never in sight together.**
   - Input: open the page at that size, which is the smallest phone on its side.
   - Right: README.md says of a phone, "On its side, the picture and the four swing buttons are in
     sight together."
   - Seen: the picture alone is 343 high. The first screen shows neither Wren nor a swing button.

### For the owner to decide

README.md names the first four, and I saw each happen.

- **After a failed save, another tab's smallest move wins.** With storage full, I saved Biscuit. I
  then made room, and pumped once in a second tab. The first tab played on but never saved again,
  and a reload lost its change. Its notice says only that the changes couldn't be saved, and not
  that they now never will be.
- **A save that can't be read, or that would show today, starts afresh without a word.** One unknown
  name among its surprises is enough. I saw this only with saves that I'd cut or edited, but a later
  change to the history could do it to a real one.
- **A tab that has missed a save drops her change without a word.** I hid the letter in the
  umbrella, and she was put at Today with no acceptance, refusal or notice.
- **A killed browser loses recent play.** Killed a second after Biscuit was saved, it reopened at
  "0 of 6 put right".
- **On a phone, tapping a pin often leaves its choices below the screen.** From the top of the page
  that's so for 12 of the 20 pins at 390 by 760, and 5 at 844 by 390. Try it does bring them into
  sight.

## 2027-01-09, second review, of commit fa9871f

I played the built page in Chromium, looking where the first review didn't, and found three more
bugs. None is in the rules. The code is as it was, so the first review's bugs are still open.

### What I tried

- 21 window sizes, 16 of them with touch, at all 13 stops with each thing open, and with the
  notebook, its trails and a refusal open. These included the heights that a phone has left under
  its browser's bars. Turning the phone in mid-air.
- Two windows that save at the same moment. Leaving the page, playing elsewhere and coming Back. A
  restart of the browser's graphics process.
- Enter held down on Start over, Cross it out, a pin and a hint. Double presses on a thing in the
  list as it shifts, for all 48 pairs, by mouse and by touch. Where the focus goes after a change.
- High contrast, large text, the names given to a screen reader, several surprises at once, and
  muting from another tab.
- The words of four refused crossings out, and of each future in a game of odd gifts, which saves
  the library with its two gifts swapped. Five minutes of crossing out and hiding again, in which
  the page's heap stayed under 5 MB.

### Bugs, worst first

1. **On a phone on its side, the picture covers the story once the window is under 350 high.**
   - Input: open a new game with touch at 800 by 280, which is about what an 800 by 360 phone has
     left under its browser's bars. 740 by 300 does it too, and so does 844 wide at every height
     that I tried from 280 to 340.
   - Right: the leaf can be read and all four buttons pressed, as at 844 by 390. README.md says, "On
     its side, the picture and the four swing buttons are in sight together."
   - Seen: at 280 high the picture lies 113 pixels over the leaf. It hides the heading and the first
     words of each line beside it, including the game's rule, and "The garden gate" reads "rden
     gate". The first screen has no swing button. After scrolling down, Swing forward is wholly
     under the leaf and takes no press, and the ruler's futures are hidden from a week or a year on.
     The overlap is 81 pixels at 300 high, 49 at 320 and 17 at 340. The first review's bug 1 looks
     the same, but needs a window over 512 high.
2. **An accepted change is lost if another window saves within about 10 ms after it.** That's rare,
   and I had to time the press by script, but one reader can do it.
   - Input: hide the letter in the umbrella, with no height beyond an hour, and open the game in two
     windows. Open the notebook in one. In the other, press Pump higher twice. Three seconds later,
     just as that one sets off for its new height, cross the letter out in the first.
   - Right: the letter is gone in both. README.md says "that a tab doesn't erase a save that it
     hasn't heard of", and the ticket that the result "is saved, and reaches other tabs".
   - Seen: in 4 of 29 tries, the page said "Accepted. Today looks exactly the same." and then put
     her at Today with "1 of 6 put right". The letter still stood in the saved game. The two saves
     were 1 to 4 ms apart. Hiding a letter was lost in the same way in 6 of 20 tries with the two
     presses up to 10 ms apart, and in none of 20 with them 20 ms or more apart.
3. **With less motion, the picture stays blank after the browser restarts its graphics.** A browser
   may do that after a driver's reset or when it's short of memory.
   - Input: ask for less motion, swing back an hour, and end the graphics process. I used DevTools'
     `Browser.crashGpuProcess`, with the canvas accelerated by SwiftShader.
   - Right: the street is painted again once the browser has restored the canvas.
   - Seen: the browser restored it, but eight seconds later there were only three pins on an empty
     ground. Picking a thing didn't bring the street back. The next swing did.

### For the owner to decide

- **Start over warns only that "Every change will be undone".** By the code and its tests, it also
  erases her height, her kept refusals and the surprises that she has seen, for good. Everywhere
  else, undoing a change keeps all three.
- **On an upright phone, the "Accepted" notice can cover Try it.** At 390 by 664, be refused seeds
  in the wall, and wedge the van. The notice lies over the button as she lands, and a tap there does
  nothing. It goes within three seconds.
- **A screen reader isn't given the marks in a button's name.** The umbrella is named "The furled
  umbrella" with or without its "A letter" tag, and the ruler's futures have the same names whether
  they show "!" or "✓". The notebook does say both.
