# Reviews

## 2027-01-09, at 700145f

I read all of the code, and played the built site in Chromium, a tick at a time.

- 52 rounds of random strokes and take backs, on five levels. Each take back gave back one drop, and
  each round's link replayed to the same count and the same picture.
- 59 random sessions in the editor, by mouse and keyboard, with Undo checked against each earlier
  version. Nothing panicked, and each level was still listed after a reload.
- Odd names, damaged links, 20 of the largest levels, full storage, two tabs, Z with Caps Lock or
  under a dialog, small windows, an emulated touch screen, and nests that draw ants home unaided.

I found two bugs, both small and both in uncommon cases. Neither breaks a rule of SPEC.md.

### Bugs

**1. Undo erases a name that was given in another tab.**

- Input: in tab A, choose My levels, then Copy this level, and drag the nest from (690, 250) to
  (700, 260). In tab B, edit that level and name it "Renamed in B". Back in tab A, which now shows
  the new name, press Undo.
- Right: Undo is greyed out, and the name stays. README.md says that Undo lasts until "another tab
  edits the level", and it counts a new name as an edit.
- Seen: Undo puts the nest back, and the saved name goes back to "The Ring" too. Undo in tab B is
  greyed out, so the name has to be typed again.

**2. Take back can drop the count of ants home to 0.**

- Input: on a New level, move the nest to (424, 400), add a mill at (750, 250), and set 90 seconds.
  Play, and draw from (15, 15) to (35, 15) at tick 0. The first mill walks home unaided. At tick
  1380, with 125 home and 44 s left, press Z.
- Right: the count doesn't fall. README.md's question says that this rule is kept, and its rule for
  Take back says "No fewer ants are home than before".
- Seen: 0 are home, and 250 are marching. README.md does also say that the mill may be set up again
  at once, so its two rules clash here, and the owner may prefer to keep this one.

### For the owner to decide

I saw each of these. README.md allows them, or doesn't say.

- **Take back flickers after a slip near the nest, and Z then does nothing, with no message.** This
  bears on README.md's open question. I drew a level's hint, waited for ten ants to get home, and
  drew a random slip from an ant within 170 units of the nest. In 68 of 120 tries on six levels,
  run through the rules alone, Take back was refused at some time in the next 5 seconds, once after
  a third of a second. To see it, draw Rain Pools' hint at tick 0, and (761, 184) to (818, 137) at
  tick 393. The button goes grey 22 times in 5 seconds. That slip costs the third star if it stays.
- **A slip that no ant came near can be stuck for good.** In bug 2's level, put the nest at
  (280, 544) instead. Take back is greyed out at tick 1380, and still is 40 seconds later, though
  the 125 ants that are home got there unaided.
- **Undo can throw away a win, with no warning and no way back.** Copy The Ring, set 2 drops, win
  it, and press Edit and then Undo. The solution, the stars and the link are gone, and setting 2
  drops again doesn't bring them back. It's the same if the win was in another tab. An ordinary edit
  loses them for good too, once the page is reloaded.
- **On a touch screen, a stroke can't be taken back while it's being drawn.** With one finger
  drawing, a second finger's tap on Take back does nothing. It works once the first is lifted.
- **The round runs on under "My levels",** and can end there.

## 2027-01-09, a second look, at 9be035b

I read all of the code but the tests and proof steps, and tried the built site in Chromium where the
review above didn't.

- Links that open side by side, a reset of the browser's graphics, the Back button, storage that's
  blocked or cut short, deleting a level while another waits behind it, and double clicks on eight
  buttons of "My levels", its question and Edit, at four sizes of window.
- 200 forged links with a good checksum. 143 were refused with a message, and nothing was kept. Each
  of the other 57 played to its end, and its solution won.
- The rules as JavaScript: their 117 tests pass, and the ten sample links end with the right count.
- Each size and turning of mill, left alone for up to 133 seconds. None was called a new mill.
- Saving the picture and opening the link under eight odd names. All worked.

I found four bugs. The first loses saved work, and the last two are small.

### Bugs

**1. Opening a level's link erases what another tab saves while it loads.**

- Input: win two made levels, and copy their links. In a browser that has nothing saved, open both
  at once in two tabs, as "Open all" does for bookmarks. Close them, and open My levels.
- Right: both are there. README.md says that a link's level goes in "My levels", and that receiving
  one "changes no other".
- Seen: only one is there, in 10 of 10 tries, and no tab says that its level isn't kept. Of five
  links, one was kept. Two links 0.3 s apart lost one in 2 of 10 tries, and 0.6 s apart in none.
- The player's own work goes too. Play a copy of The Ring with the stroke from (318, 301) to
  (520, 274) at tick 0. Half a second before it ends, open the link in rules/largest_link.txt in a
  background tab. The three stars are saved, and then they and the solution are gone (3 of 3 tries).
  A mill that's added in the editor up to 1.2 s after that link is opened vanishes too, and Undo is
  greyed out. With a link to a copy of The Ring, that time is 0.2 s.

**2. After the browser resets its graphics, the ants and the ground are invisible.**

- Input: open Rain Pools, and have Chromium restart its GPU process, as it does after a fault in a
  graphics driver. I sent DevTools' `Browser.crashGpuProcess`, to a Chromium that had
  `--use-gl=angle --use-angle=swiftshader --enable-unsafe-swiftshader --ignore-gpu-blocklist
  --enable-gpu-rasterization`. Both canvases got `contextlost`, and then `contextrestored`.
- Right: the field is drawn again, since the game can't be played unseen.
- Seen: there are no ants, roots, puddles or nest, only the scent and the signs on black, with no
  message. Restart doesn't mend it. Another level has its ground, but still no ants. At the results,
  the picture of the trails goes blank, and there Try again does bring the ants back.

**3. Deleting one level can bring up an old version of another, where a win isn't kept.**

- Input: choose My levels, Copy this level, Play and Edit, and set 2 drops. Choose My levels and New
  level. In My levels, delete "My level", and close the list. The Ring's copy is now on screen.
  Restart, and draw the stroke from bug 1.
- Right: the round has 2 drops, as the level does, and the win is kept.
- Seen: it has 3 drops. All 150 get home, and "Watch solution" and "Copy level link" are offered,
  with no word that anything is amiss. My levels says "Not won yet", with no stars.

**4. A made level's hint drops a stroke that hasn't been drawn.**

- Input: win a copy of The Ring with two strokes at tick 0, from (318, 301) to (420, 287), and from
  (325, 300) to (520, 274). Press Try again, and Hint, which shows both. Trace the first.
- Right: the second still shows, since it's part of the solution and there are 2 drops left.
- Seen: both are gone, though Hint is still on. So a solution that goes over a trail again, or
  forks from one spot, can't be traced.

### For the owner to decide

- **If the saved "My levels" can't be read, the page gives no warning.** I cut 40 characters off
  its text. The next link that I opened replaced all five levels. The old text stays in storage, as
  `ant-mill.levels.unread`, but the page has no way to get at it.
- **Delete, pressed during a mouse drag in the editor, removes the piece that was clicked before.**
  On a copy of The Ring, click the top root, start to drag the puddle, and press Delete. The root
  goes, though the field highlights only the puddle. The panel does still say "Root 1".
