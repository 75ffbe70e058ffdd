# Break the Ant Mill

Army ants follow one another's scent so faithfully that they can end up marching in a ring, which is
called a mill. In this game you get a few drops of scent to peel them off it, and lead them home
past roots and puddles without starting another. It has eight levels, and you can make your own and
send them to friends.

## Running it

The game is a web page, written in Stet. Stet's pages are experimental, and this one has only been
tried in Chromium. With Node 22.15 or later, run this in the project's folder, and then open
http://127.0.0.1:8080.

    stet run --watch

`stet prove` checks the proofs, and `stet release` writes the site to site/dist. `stet test` runs
the tests, which need Chromium. With `--scripts` it also runs those in test/, which need Python 3.

## Your first round

The first level, The Ring, shows its hint as a dashed white arrow. Press in the white circle, drag
to the arrow's tip, and let go. The stroke leaves the ring the way that the ants are already going,
so they follow it and wear it into a highway to the nest.

A hand can slip, so here is the same stroke by keyboard, which wins however long you take over it.

1. Press Tab until the field has an amber outline.
2. Press Up 6 times, Shift+Up 3 times and Shift+Left 4 times. The cursor is now in the white circle.
3. Press Enter to mark the stroke's start.
4. Press Right 14 times and Up twice, and press Enter again to draw it.

Soon the page says "All 150 ants are home!", and you have three stars. You can also play that level
with no browser. This command draws the hint at the round's start, and prints how the round ends.

    $ stet eval site/src/rules/levels.stet 'outcome_of(fixtures.played(levels[0], levels[0].hint))'
    outcome_of(fixtures.played(levels[0], levels[0].hint)) => Outcome { home: 150, marching: 0, drops_left: 2, seconds: 16 }

## How to play

Distances here are in the field's own units, and the field is 960 by 720. Time passes in ticks, 30
to the second. A stroke is a row of spots of scent, which are called dabs.

- Each drop makes one short stroke. It soon fades unless ants follow it, and it fades faster on the
  damp ground round a puddle.
- The clock starts with your first stroke, and the round ends when every ant is home or the time is
  up. A mill that nobody has touched for 45 seconds is set up again, since it would slowly drift.
- You earn a star for getting half of the ants home, another for nine in ten, and a third for doing
  that with a drop to spare. Your browser keeps your best.
- The results show the count and a picture of every ant's trail. You can save the picture, watch a
  replay, or copy a link that replays the round for a friend. A replay earns no stars.
- P pauses, and you can draw while it's paused. F runs four times as fast, R restarts, and H shows
  the level's hint.
- A click, or a drag of less than about an ant's length, costs no drop. A stroke over a root or a
  puddle costs one, but its scent there is gone at once.
- A stroke waits at the field's edge, and goes straight from there to where the pointer comes back.
  A mouse draws only while its left button is down, and only the mouse or finger that began a stroke
  can carry it on.
- Each ant keeps a little to one side of a trail, by an amount that the level's seed decides. All
  that it knows of the nest is the ordinary scent that the nest gives off a little way out.

### Taking back a stroke

"Take back", or Z, removes the latest stroke, and pressing it again removes the one before. It works
at any moment of a round, running or paused, and there's no redo. It's greyed out when there's no
stroke and in a replay, and it does nothing once the round has ended.

- The stroke's drop comes back, and counts as spare.
- The round goes on from the same moment and at the same pace, as if the stroke had never been
  drawn. The ants are at once where they would have been, so fewer may be home, and if they would
  all be home by now, the round ends. The stroke isn't in the picture, the replay, a link, or a made
  level's solution or hint.
- The time that has passed stays spent, until every stroke has been taken back. Then the clock waits
  for a first stroke again, and the mill counts as untouched since it was set up. So it may be set
  up again at once.
- A drag that's under way draws nothing more, and a start that was marked by keyboard is forgotten.

## Making a level

"My levels" starts a level from a plain field, or from a copy of the one on screen, and holds up to
20. Choose a tool, and drag on the field to move a piece, place a mill, or draw a root or a puddle.
By keyboard, move with the arrows, and press Enter where the drag would begin and end, or Delete on
a piece. Every edit is kept at once.

- A level has a nest, one to three mills, up to six roots and six puddles, 1 to 6 drops, 20 to 90
  seconds, and a name of 1 to 30 characters, which are counted as Unicode code points.
- A root or a puddle is at most 1,200 units long, which is from one corner of the field to the
  other. It's 16 to 168 units thick at its thickest, since a root tapers to its tip and a puddle
  narrows toward its ends.
- A mill's band is the ground within 16 units of its ring. A level can't be played while the nest or
  a band touches a root, a puddle or the edge, or a band touches the nest or another band. Two mills
  that touch are both marked, and the editor says so once.
- A nest that's very near a mill can draw its ants home unaided. The round still needs one stroke.
- A level is won once a round on it gets nine in ten home. The maker's first round with the most
  stars is its solution, and only then does it have a hint and links. Any edit but the name takes
  away its solution and its best result. A copy starts with neither, even of a level that was won.
- Undo takes back a level's last 1,000 edits, a whole drag at a time, until the page is reloaded or
  another tab edits the level. It asks first just when it would take away the level's solution,
  whichever tab won it, and even if the version that comes back has one of its own.
- Whenever one of "My levels" comes on screen or starts afresh, it's the level as it now stands. If
  that can't be played, its editor opens. A mill that's set up again is a fresh start too.

### Sending a level

- A link to a made level, or to a round on one, is at most 8,000 characters. It's refused if it's
  damaged, if its level couldn't be played, or if its solution doesn't win.
- The link's level goes in "My levels". When that's full, the level plays without being kept.
- A link's level is already there if a won level has the same name, pieces, drops and time. That one
  is opened, and keeps its own solution and best result. A level that's been renamed is another one.
- A received level always keeps its maker's solution, and editing it makes a copy.

## Several tabs

What one tab saves never erases what another saves on another level, whichever finishes first. That
goes for "My levels" and for the eight levels' stars. Opening a link saves over no level at all.

- If two tabs change the same level at the same instant, either change may stand. An instant is the
  time that a tab takes to hear of another's save, which is a few milliseconds unless it's busy.
- If tabs add levels at once, the earliest take the places that are left, and a link's level is
  listed once. A tab whose level isn't kept says so.
- A round that's under way when another tab changes its level's pieces, drops or time may finish,
  but it isn't kept, and its results say so. Its replay is of the version that it was played on. If
  the change is undone before the round ends, the round is kept.
- The game reads the levels and stars that its earlier version saved. That version doesn't see what
  this one saves, so a tab that's still running it should be reloaded.

## Known limits

- A hint stops showing a stroke once any stroke has been drawn from within 35 units of its start.
- A kept level that can't be read is left out of "My levels", with no warning.
- Pressing Delete during a mouse drag in the editor removes the piece that was selected before.
- A round runs on while "My levels" is open over it.
- On a simulated touch screen, a second finger can't press Take back during a stroke.

## What's proved

These hold for every level and every way of playing. The proofs don't rule out a crash or a hang.
Nearly all are about the code in site/src/rules, and the next section says where they stop.

### The ants and their scent

- **No ant is lost or made up.** The ants marching and the ants home always add up to the level's
  number, and no ant marches twice. An ant is counted home just when it steps into the nest, and the
  count falls during a round only when a stroke is taken back.
- **Ants steer only by what's near them.** An ant, which carries its own seed, takes the same step
  in any two worlds whose scent and obstacles agree within 39 units of it each way.
- **They prefer strong trails and gentle turns.** Of the five ways that an ant feels, it never picks
  one over an open way that's stronger and no sharper, or gentler and no weaker, and never picks a
  blocked way while one is open. It turns by that way's amount, give or take a wobble of at most two
  degrees, and takes a stride. It pivots on the spot, by 30 degrees, only if that stride is blocked.
- **They strengthen what they follow.** After each tick, the spot under a marching ant smells
  stronger than it did, or as strong as scent gets.
- **No ant stands on blocked ground.** The ground is blocked just at the field's edge, and under the
  discs that make up a root or a puddle.
- **Scent fades, and comes from nowhere else.** A round starts with none but on its mills' rings.
  Each tick takes a 240th of it, rounded up, or a 70th on damp ground, or all of it on blocked
  ground. Beyond 36 units from the nest's rim, only a footprint or a dab adds any.
- **Your scent is like theirs.** A dab lays a strong spot where it's drawn, and nothing more than 12
  units away, measured to the middles of the ground's 4-unit cells. It moves no ant and changes
  nothing else, and the ground has no record of who laid its scent.

### A round

- **The same strokes at the same ticks give the same result.** A round's ants and scent depend only
  on its level, its dabs and its tick. So a replay that lays each dab at its tick gets to the very
  same round, and a link to a round on one of the eight levels reads back with its level and dabs.
- **A round never has more strokes than drops,** even by a forged link, and a stroke is at most 26
  dabs, each close to the one before. Any other dab on the field is accepted while the round lasts.
- **A stroke heads for the place that it's given.** Each dab is nearer to it than the last, and the
  stroke stops only within 8 units of it, at its 26th dab, at the field's edge or when the round
  ends.
- **A take back is refused only with no stroke, in a replay or after the end.** It gives back
  exactly one drop, and leaves the earlier strokes as they were drawn. The ants and the scent are
  then just what those give at the same tick, or at the round's end if that would have come sooner.
- **A round with a stroke ends just when "How to play" says,** and one with none ends after 45
  seconds. Nothing in a round changes once it has ended.
- **Each star is given just for its own goal,** and recording a round never lowers a best result.
- **Every ant is tracked.** From the first stroke on, recording every fourth tick adds each marching
  ant's place to its own path, and nothing else.

### Made levels

- **On a level that can be played,** no place in the nest or a band is under a root or a puddle or
  at the edge, and none is in two of them.
- **A level's solution is the round that "Making a level" says,** and only a finished round on the
  level as it stands counts. Until then it has no hint and nothing to put in a link. A new name
  keeps the solution and the best result.
- **Every made level that opens from a link can be won,** even if the link is forged. That's checked
  each time that a link is opened, by playing its solution through, and it's proved that no link
  skips the check. A level that's played from "My levels" isn't checked again.
- **Adding, receiving, editing or playing one of "My levels" changes no other,** whatever their
  names. There are never more than 20, one is turned away only when there are 20, and a link's level
  that's already there adds nothing.
- **Deleting a level changes no other.** Once what the rules pick for a Delete has been erased, the
  list lacks that level, and no other has gone, come or changed. The page erases no level that they
  didn't pick.
- **Of the levels that tabs have saved, the earliest are listed,** and no received level is listed
  twice. One is left out only if 20 earlier ones are listed, or the same received level is.

## What's only tested

Every other rule in this file is only tested. That includes all that the page shows, saves and does
with a pointer, a finger or the keys, and that it uses each proved rule at the right time. These are
the tests that matter most, beginning with those that take over where a proof stops.

- **Ants.** An ant's feelers and stride point the right way, and its wobble varies and is even. The
  discs of a root or a puddle follow its curve. That no mill starts on blocked ground is also
  checked each time that a level is set up.
- **Strokes.** A stroke is given the place that's under the pointer. The picture's paths miss no
  fourth tick, and forget a stroke that's taken back. A new mill is spotted.
- **Replays.** The page's replay lays each dab at its tick, at another frame rate too. Ten sample
  links, which cover every level, are each refused or end as recorded, down to the scent on each
  spot.
- **Made levels.** A round is set up from the level's pieces, and a copy of each of the eight has
  its original's pieces, drops, time and seed. A level is never refused without a reason, and the
  right piece is marked. "My levels" keeps a solution and a best result, the hint shows the
  solution, an edit takes them away, and Undo brings them back. Undo is tried against a model, and a
  level is started in each of eight ways.
- **Their links.** A good link is accepted, and reads back as it was sent. Two samples are refused
  when cut short anywhere or with any one character changed, and so are forgeries that break the
  editor's limits.
- **Saving.** Saving or erasing a level touches no other in the browser's storage, a Delete erases
  all that the rules picked, and the eight levels' stars stay apart. Two tabs that save without
  seeing each other leave what they would have by taking turns. That's tried on every pair of ten
  deeds, with 4 and with 19 levels kept in either version's format, and on links in real tabs.
- **Levels' numbers.** They follow the clock, which is what makes one level earlier than another.
  Chance keeps apart two from the same millisecond, and fails once in a million times.
- **The eight levels.** A stroke along the march empties a mill where one across or against it
  doesn't, and each mill holds together when left alone. Each hint earns three stars when it's drawn
  exactly, at once. The ants are chaotic, so at other times it can lose. In 20 fixed tries, from 2
  to 40 seconds in, it earns three stars at least 18 times when drawn exactly in a pause, and 16
  when drawn at a hand's pace and up to 5 units off.
- **The largest level** plays at full speed, and its replay link is under 6,500 characters, besides
  the site's address.
- **The screen.** The field has room in windows from 320 by 200 pixels up. After the browser resets
  its graphics, every canvas is drawn again, and the round or the level carries on.
- **The chimes** play after any click, unless the sound is off. Nothing checks how they sound.

## The code

The page's code is in site/src.

- rules has the game, in whole numbers, with no vars or views. Start at round.stet, and go down
  through world.stet to ant.stet and steering.stet. play.stet adds replays and taking back. For made
  levels, start at layout.stet, and go on to made.stet, shelf.stet ("My levels") and parcel.stet
  (their links).
- game.stet has the round that's on screen. It gets its level from chosen.stet, its pace from
  clock.stet, and its strokes from strokes.stet, which hand.stet and cursor.stet drive.
- editor has the editor. draft.stet has its level, which opening.stet sets, and which edits.stet,
  naming.stet and undoing.stet change. tools.stet has its input, and shares grip.stet and
  keyboard.stet with the round.
- saved.stet applies the rules to what's kept. stored.stet has the keys in the browser's storage,
  and earlier_saves.stet has the earlier version's format.
- draw paints the canvases, and most of the other files are views, starting from app.stet.
- Tests sit beside what they test. Those of the page open it with visitor.tests, play with
  player.tests, read it with onlooker.tests, and make levels with maker.tests. The project's test
  folder has scripts that play the built site in Chromium, for what a page test can't hear or do.

If you change how ants behave, or change a level, raise `version` in rules/recording.stet, so that
older links are refused. The sample links in rules/old_links.txt fail their test until you do, and
rules/recording.tests says how to add the new version's. A hint can change without that. Made
levels' links carry the same `version`, but the solutions in "My levels" don't, so a change to the
ants would have to check those again.

The page uses Stet's look, icons, toasts, shortcuts, dialogs and undo. It leaves out widgets/tabs
for the levels, since an arrow key would throw away the round in play, and for the editor's tools,
which have no panels. A dialog for the results would cover the picture. "My levels" is a short list
with nothing to sort or filter, so it isn't an extra/data_table, and the editor's choices are plain
text, so they aren't widgets/menus. extra/gestures is for panning and zooming, which the field
doesn't do. Take back doesn't use extra/undo, which would put back an earlier moment, clock and all.
keyed.stet stands in for `storage.records`, which loads and saves a moment late. The page needs the
stars to choose its first level, and an edit shouldn't hold up closing the tab.
