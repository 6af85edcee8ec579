# Reviews

## 2027-01-09, of e99be20

I read the rules and the views, and tried the page in a test's tab and as built, in Chromium on a software GPU. I didn't have a real phone or GPU.

- About a thousand random gestures by mouse and keyboard, at full speed and with up to 14 rollers. The ledger added up after each, the rag never fell, the saved keys, flow and target matched the sliders, and every Undo gave back the saved setup exactly, some 100 deep.
- 18,000 random adds, drags and resizes of rollers. None panicked, and there was always a place for a new one.
- Fresh ink after Correct, after turning down the flow or a key, and as the apprentice begins a picture.
- Taps on sliders, shortcuts with a menu or Help open, a stroke that crosses a button, a garbled save, and 20 touch screen sizes with the desk open and folded.

### Bugs

**1. Holding an arrow key on a slider uses up Undo, so earlier work can't be got back.**

- Input: at 1280 by 800, cut a stroke in the plate, and load Solid over it. Give key 3 the focus, and hold Left until it goes from 100 to 0, which takes about three seconds. Let go, and Undo.
- Right answer: one Undo gives key 3 its 100, and a second gives back her drawing. README.md says that one key press, like one drag of a slider, is one change, and she pressed the key once.
- What it did: one Undo gave 1. Each repeat of the key had been a change, and those pushed out all the earlier ones. After 100 Undos the button was disabled with the plate still Solid, and Solid was saved. The drawing was gone.

**2. On a small phone, the picked roller's card hides the sheets and their scores.**

- Input: with a touch screen, at 375 by 553, 360 by 560 or 320 by 568, let the lines fill, and add a roller. The first two are about what a small phone has left under its browser's bars.
- Right answer: the sheets and scores stay in view, so she can see what a new size does. README.md says that the card covers no wheel "and each hanging sheet shows its score, on a phone too". phone.tests expects that at 320 by 568, though with a mouse.
- What it did: the card lay over six of the ten sheets and scores at 375 by 553, including Latest and Best, and over all ten at the other two sizes. At 568 by 320 it ran 54 px off the top of the page, with more than half of the Size slider. It was clear at 360 by 640, 375 by 667 and 390 by 800.

### For the owner to decide

Each of these looks deliberate, and I saw each happen.

1. **Should Fresh ink follow the old film when the flow or a key is low?** The ticket says that the press carries on about as strongly as it did, but the new film is capped at the key's share of the flow. Print 40 of the Cat on Classic, turn down the flow, and press Fresh ink. The next whole sheet has a strength of 113 at a flow of 4, 72 at 2 and 39 at 1, and is blank at 0. Without Fresh ink it has 126. On Solid and Grand, with key 3 long at 0, that stripe drops from 29 to 4. Undo can't put the ink back.
2. **May Fresh ink change the plate?** The ticket says that it changes nothing in her setup. Switch the apprentice on over her plate, and stop the press just as he's about to recut it, before any cell has changed. Fresh ink then replaces her plate with his whole picture, as he finishes it on leaving. Nothing is saved, and Undo gives hers back.
3. **Should an Undo save the apprentice's work over hers?** Draw a plate, and switch him on until he has recut it. Switch him off and on again, and press Undo once. His plate and train are now saved, though she has altered nothing since her drawing. If she reloads before a second Undo, the drawing is lost.
4. **Should a double click on a kept sheet take down Best too?** The first click lets go of the kept sheet, and the second lands on Best, which has taken its place. Undo doesn't bring that back.
5. **Should the desk suggest more flow when the top roller is idle?** Set key 1 to 150, load Bare and wash the press. It says "Try more flow", which can't help.

## 2027-01-09, a second review, of 5996b54

The code is as it was for the review above, so its two bugs are still open. I looked elsewhere, on the built page in Chromium on a software GPU, with touch and high contrast emulated. I had no real phone or GPU either.

- Whether the labels can be read at 13 touch screen sizes, upright and sideways, and the card in 17 desktop windows.
- Over 900 sheets with the apprentice at full speed. The page's heap stayed at about 40 MB. The press carried on after a lost GPU, after leaving the page and coming back, and with storage blocked.
- Holding W, F and ] with 14 rollers, none of which stalled the page. Shortcuts after the focused button is disabled or removed, a click on the picture that closes a menu or Help, and Undo in the middle of a slider's drag.
- 140 random taps and swipes on the keys, with one finger or two. The sliders, their figures and the saved keys agreed after each.
- In a test: growing and shrinking each loose roller of each ready-made train and taking it back, and pressing Correct as soon as it's enabled after a wash.

I found no lost ink, wrong figure or panic. Both bugs are about what she can see.

### Bugs

**1. On a phone that's held sideways, the scores are too small to read.**

- Input: open the page with a touch screen at 844 by 390 or 667 by 375, with the desk folded as it starts.
- Right answer: scores that she can read, since they're how she compares sheets. README.md says that "each hanging sheet shows its score, on a phone too". Upright at 390 by 800 their type is 9.8 px, and phone.tests asks for 9.5 there.
- What it did: the small sheets' scores were in type of 4.7 px and 4.4 px, and Latest, Best, Cut and Raise in 5.4 px and 5.1 px. At 844 by 340, which is about what's left under a browser's bar, the small scores were 3.8 px, and at 568 by 320 they were 2.2 px. Unfolding the desk at 844 by 340 leaves the picture less width, yet takes them up to 8.6 px.

**2. In a high contrast theme, the inks have no colors.** This is a small one.

- Input: open the page at 1280 by 800 with forced colors on, light or dark, as Windows' contrast themes have it.
- Right answer: each pot shows its ink, and, as README.md says, "the desk shows each dabber's color". The color is all that tells one pot from the next.
- What it did: all the pots but the chosen one were the same empty circle, so she has to point at each for its name. The desk lost its six swatches, all its bars and their target notches. Its figures and the picture were fine.

### For the owner to decide

Each of these looks deliberate, and I saw each happen.

1. **Are ten sheets enough for Correct after a wash?** Load the Cat and Grand, and press Correct each time it's enabled until the strength is 100. Wash the press. Correct is enabled again at a strength of 66, while the ink is still coming back. Press it, and 30 sheets later the strength is 148, where leaving it alone gives 99. On Classic that's 128 against 99. Nothing warns her, though Undo gives the keys back.
2. **Should a Size drag be able to go back to where it began?** Load Classic, add two rollers, and in one drag pull the second one's Size to its largest and then to its smallest. It starts at 0.64 stamps around and ends stuck at 2.02, since it met a third roller on the way and has to keep that touch. README.md allows this, and she has to Undo or drag it free.
3. **Should a press on the bare wall beside the rag wash the press?** At 1280 by 800, a click at (211, 340), some 20 px to the right of the cloth, put all the ink on the rag. Undo can't bring that back. A mouse gets a line of advice first, but a finger doesn't. At 844 by 390 Raise is 11 px high, and a tap 16 px under its middle washed the press, while one 12 px over it cut the plate.
4. **Should a held Ctrl+Z go on undoing, when there's no Redo?** Cut a dozen strokes, and hold it. Each repeat takes back a stroke and saves the result, so a third of a second of repeats lost most of the drawing for good.
