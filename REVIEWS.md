# Reviews

## 2027-01-09, of e99be20

I read the rules and the views, and tried the page in a test's tab and as built, in Chromium on a software GPU. I didn't have a real phone or GPU.

- About a thousand random gestures by mouse and keyboard, at full speed and with up to 14 rollers. The ledger added up after each, the rag never fell, the saved keys, flow and target matched the sliders, and every Undo gave back the saved setup exactly, some 100 deep.
- 18,000 random adds, drags and resizes of rollers. None panicked, and there was always a place for a new one.
- Fresh ink after Correct, after turning down the flow or a key, and as the apprentice begins a picture.
- Taps on sliders, shortcuts with a menu or Help open, a stroke that crosses a button, a garbled save, and 20 touch screen sizes with the desk open and folded.

### Bugs

**1. Holding an arrow key on a slider uses up Undo, so earlier work can't be got back.**

- Input: at 1280 by 800, cut a stroke in the plate, and load Solid over it. Give key 3 the focus, and hold Left until it goes from 100 to 0, which takes about three seconds. Let go, and Undo.
- Right answer: one Undo gives key 3 its 100, and a second gives back her drawing. README.md says that one key press, like one drag of a slider, is one change, and she pressed the key once.
- What it did: one Undo gave 1. Each repeat of the key had been a change, and those pushed out all the earlier ones. After 100 Undos the button was disabled with the plate still Solid, and Solid was saved. The drawing was gone.

**2. On a small phone, the picked roller's card hides the sheets and their scores.**

- Input: with a touch screen, at 375 by 553, 360 by 560 or 320 by 568, let the lines fill, and add a roller. The first two are about what a small phone has left under its browser's bars.
- Right answer: the sheets and scores stay in view, so she can see what a new size does. README.md says that the card covers no wheel "and each hanging sheet shows its score, on a phone too". phone.tests expects that at 320 by 568, though with a mouse.
- What it did: the card lay over six of the ten sheets and scores at 375 by 553, including Latest and Best, and over all ten at the other two sizes. At 568 by 320 it ran 54 px off the top of the page, with more than half of the Size slider. It was clear at 360 by 640, 375 by 667 and 390 by 800.

### For the owner to decide

Each of these looks deliberate, and I saw each happen.

1. **Should Fresh ink follow the old film when the flow or a key is low?** The ticket says that the press carries on about as strongly as it did, but the new film is capped at the key's share of the flow. Print 40 of the Cat on Classic, turn down the flow, and press Fresh ink. The next whole sheet has a strength of 113 at a flow of 4, 72 at 2 and 39 at 1, and is blank at 0. Without Fresh ink it has 126. On Solid and Grand, with key 3 long at 0, that stripe drops from 29 to 4. Undo can't put the ink back.
2. **May Fresh ink change the plate?** The ticket says that it changes nothing in her setup. Switch the apprentice on over her plate, and stop the press just as he's about to recut it, before any cell has changed. Fresh ink then replaces her plate with his whole picture, as he finishes it on leaving. Nothing is saved, and Undo gives hers back.
3. **Should an Undo save the apprentice's work over hers?** Draw a plate, and switch him on until he has recut it. Switch him off and on again, and press Undo once. His plate and train are now saved, though she has altered nothing since her drawing. If she reloads before a second Undo, the drawing is lost.
4. **Should a double click on a kept sheet take down Best too?** The first click lets go of the kept sheet, and the second lands on Best, which has taken its place. Undo doesn't bring that back.
5. **Should the desk suggest more flow when the top roller is idle?** Set key 1 to 150, load Bare and wash the press. It says "Try more flow", which can't help.
