# Reviews

## 2027-01-09, at 700145f

I read all of the code, and played the built site in Chromium, a tick at a time.

- 52 rounds of random strokes and take backs, on five levels. Each take back gave back one drop, and
  each round's link replayed to the same count and the same picture.
- 59 random sessions in the editor, by mouse and keyboard, with Undo checked against each earlier
  version. Nothing panicked, and each level was still listed after a reload.
- Odd names, damaged links, 20 of the largest levels, full storage, two tabs, Z with Caps Lock or
  under a dialog, small windows, an emulated touch screen, and nests that draw ants home unaided.

I found two bugs, both small and both in uncommon cases. Neither breaks a rule of SPEC.md.

### Bugs

**1. Undo erases a name that was given in another tab.**

- Input: in tab A, choose My levels, then Copy this level, and drag the nest from (690, 250) to
  (700, 260). In tab B, edit that level and name it "Renamed in B". Back in tab A, which now shows
  the new name, press Undo.
- Right: Undo is greyed out, and the name stays. README.md says that Undo lasts until "another tab
  edits the level", and it counts a new name as an edit.
- Seen: Undo puts the nest back, and the saved name goes back to "The Ring" too. Undo in tab B is
  greyed out, so the name has to be typed again.

**2. Take back can drop the count of ants home to 0.**

- Input: on a New level, move the nest to (424, 400), add a mill at (750, 250), and set 90 seconds.
  Play, and draw from (15, 15) to (35, 15) at tick 0. The first mill walks home unaided. At tick
  1380, with 125 home and 44 s left, press Z.
- Right: the count doesn't fall. README.md's question says that this rule is kept, and its rule for
  Take back says "No fewer ants are home than before".
- Seen: 0 are home, and 250 are marching. README.md does also say that the mill may be set up again
  at once, so its two rules clash here, and the owner may prefer to keep this one.

### For the owner to decide

I saw each of these. README.md allows them, or doesn't say.

- **Take back flickers after a slip near the nest, and Z then does nothing, with no message.** This
  bears on README.md's open question. I drew a level's hint, waited for ten ants to get home, and
  drew a random slip from an ant within 170 units of the nest. In 68 of 120 tries on six levels,
  run through the rules alone, Take back was refused at some time in the next 5 seconds, once after
  a third of a second. To see it, draw Rain Pools' hint at tick 0, and (761, 184) to (818, 137) at
  tick 393. The button goes grey 22 times in 5 seconds. That slip costs the third star if it stays.
- **A slip that no ant came near can be stuck for good.** In bug 2's level, put the nest at
  (280, 544) instead. Take back is greyed out at tick 1380, and still is 40 seconds later, though
  the 125 ants that are home got there unaided.
- **Undo can throw away a win, with no warning and no way back.** Copy The Ring, set 2 drops, win
  it, and press Edit and then Undo. The solution, the stars and the link are gone, and setting 2
  drops again doesn't bring them back. It's the same if the win was in another tab. An ordinary edit
  loses them for good too, once the page is reloaded.
- **On a touch screen, a stroke can't be taken back while it's being drawn.** With one finger
  drawing, a second finger's tap on Take back does nothing. It works once the first is lifted.
- **The round runs on under "My levels",** and can end there.
