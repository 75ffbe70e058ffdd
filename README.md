# Break the Ant Mill

Army ants follow one another's scent so faithfully that they can end up marching in a ring. In this
game you get a few drops of scent to peel them off it, and lead them home past roots and puddles
without starting another.

It's a web page, written in Stet. Stet's pages are experimental, and this one has only been tried in
Chromium.

    stet run --watch    # serves it at http://127.0.0.1:8080, with Node 22.15 or later
    stet test           # the page's tests need Chromium, and --scripts needs Python 3 too
    stet prove
    stet release        # writes the site to site/dist

## How to play

Drag from the ring, the way the ants are already going. Each drop makes one short stroke, which soon
fades unless ants follow it, and fades faster on the damp ground round a puddle. The clock starts
with your first stroke. The round ends when every ant is home or the time is up, with the count and
a picture of every ant's trail. You can save the picture, watch a replay, or copy a link that
replays the round for a friend.

There are eight levels, each with a hint. You earn a star for getting half of the ants home, another
for nine in ten, and a third for doing that with a drop to spare. Your browser keeps your best.

P pauses, and you can draw while it's paused. Z takes back a stroke, F runs four times as fast, R
restarts, and H shows the hint. To draw by keyboard, tab to the field, move with the arrows, and
press Enter at each end of a stroke.

Some things that you might not expect:

- A click, or a drag of less than about an ant's length, costs no drop.
- A stroke over a root or a puddle costs a drop, but its scent there is gone at once.
- A stroke waits at the field's edge, and goes straight from there to where the pointer comes back.
- Each ant keeps a little to one side of a trail, by an amount that the level's seed decides.
- The nest gives off ordinary scent a little way out. That's all that an ant knows of it.
- A mill that nobody has touched for 45 seconds is set up again, since it would slowly drift.
- A replay earns no stars.

## Taking back a stroke

"Take back", or Z, removes the latest stroke, running or paused, and pressing again removes the one
before. Its drop comes back, and counts as spare. There's no redo.

- **The round goes on from the same moment, as if the stroke had never been drawn.** Any ants that
  it turned are at once where they would have been, and it isn't in the picture, the replay, a link,
  or a made level's solution or hint. The count of ants home becomes what it would have been, which
  may be lower. If they would all be home by now, the round ends.
- The time that has passed stays spent, until every stroke has been taken back. Then the clock waits
  for a first stroke again, and the mill counts as one that nobody has touched. So it's set up again
  once it has been going for 45 seconds in all, which may be at once.
- A drag that's under way draws nothing more, and a start that was marked by keyboard is forgotten.
- The button is greyed out when there's no stroke, and in a replay. A round that has ended stays
  ended.

## Making a level

"My levels" starts a level from a plain field, or from a copy of the one on screen. Choose a tool,
and drag on the field to move a piece, place a mill, or draw a root or a puddle. By keyboard, tab to
the field, move with the arrows, and press Enter where the drag would begin and end, or Delete on a
piece. Every edit is kept at once, and Undo takes back a level's last 1,000, a whole drag at a time,
until the page is reloaded or another tab edits the level.

- A level has a nest, one to three mills, up to six roots and six puddles, 1 to 6 drops, 20 to 90
  seconds, and a name of 1 to 30 characters, which are counted as Unicode code points.
- **A root or a puddle is at most 1,200 units long,** which is from one corner of the field to the
  other. It's 16 to 168 units thick at its thickest, since a root tapers to its tip and a puddle
  narrows toward its ends.
- A mill's band is the ground within 16 units of its ring. A level can't be played while the nest or
  a band touches a root, a puddle or the edge, or a band touches the nest or another band. Two
  mills that touch are both marked, and the editor says so once.
- A level is won once a round on it gets nine in ten home. The maker's first round with the most
  stars is its solution, and only then does it have a hint and links. Any edit but the name takes
  away its solution and its best result. A copy starts with neither, even of a level that was won.
- **Undo asks first when it would take away the level's solution,** whichever tab won it, and even
  if the version that comes back has one of its own. No other Undo asks.
- A link to a made level, or to a round on one, is at most 8,000 characters. It's refused if it's
  damaged, if its level couldn't be played, or if its solution doesn't win. Otherwise its level goes
  in "My levels", which holds 20. When that's full, the level plays without being kept.
- A link's level is already there if a won level has the same name, pieces, drops and time. That one
  is opened, and keeps its own solution and best result. A level that's been renamed is another one.
- A received level always keeps its maker's solution, and editing it makes a copy.
- Whenever one of "My levels" comes on screen or starts afresh, it's the level as it now stands. If
  that can't be played, its editor opens. A mill that's set up again is a fresh start too.
- A nest that's very near a mill can draw its ants home unaided. The round still needs one stroke.

## Several tabs

What one tab saves never erases what another saves on another level, whichever finishes first. That
goes for "My levels" and for the eight levels' stars. Opening a link saves over no level at all.

- **If two tabs change the same level at the same instant, either change may stand.** An instant is
  the time that a tab takes to hear of another's save. That's a few milliseconds, unless it's busy.
- If tabs add levels at once, the earliest take the places that are left, and a link's level is
  listed once. A tab whose level isn't kept says so.
- A round that's under way when another tab changes its level's pieces, drops or time may finish,
  but it isn't kept, and its results say so. Its replay is of the version that it was played on. If
  the change is undone before the round ends, the round is kept.
- Levels and stars that an earlier version of the game saved still open. That version doesn't see
  what this one saves, so a tab that's still running it should be reloaded.

## Known limits

- A hint stops showing a stroke once any stroke has been drawn from within 35 units of its start.
- A kept level that can't be read is left out of "My levels", with no warning.
- Pressing Delete during a mouse drag in the editor removes the piece that was selected before.
- A round runs on while "My levels" is open over it.
- On a simulated touch screen, a second finger can't press Take back during a stroke.

## Its rules

These are proved, for every level and every way of playing. The proofs are about the code in
site/src/rules, and don't rule out a crash or a hang. What joins the rules together is only tested:
that each is used at the right time, that a made level's round is set up from its pieces, and that
the page shows and saves what the rules say.

- **No ant is lost or made up.** The ants marching and the ants home always add up to the level's
  number, and no ant marches twice. An ant is counted home just when it steps into the nest, and the
  count falls during a round only when a stroke is taken back. It also goes back to 0 when the mill
  is set up again.
- **The same strokes at the same ticks give the same result.** A round's ants and scent are always
  what one function gives for its level, its dabs of scent and its tick.
- **A replay gets to the very same round,** however late its strokes were drawn, if it lays each dab
  at its tick. That the page's replay does so is only tested. A link to a round on one of the eight
  levels reads back with the same level and dabs.
- **Ants steer only by what's near them.** An ant, which carries its own seed, takes the same step
  in any two worlds whose scent and obstacles agree within 39 units of it each way. The field is 960
  by 720.
- **They prefer strong trails and gentle turns.** Of the five ways that an ant feels, it never picks
  one over an open way that's stronger and no sharper, or gentler and no weaker, and never picks a
  blocked way while one is open. It turns by that way's amount, give or take a wobble of at most two
  degrees, and takes a stride. It pivots on the spot, by 30 degrees, only if that stride is blocked.
  That its feelers and its stride point the right way, and that the wobble varies and is even, is
  only tested.
- **They strengthen what they follow.** After each tick, the spot under a marching ant smells
  stronger than it did, or as strong as scent gets.
- **Scent fades, and comes from nowhere else.** A round starts with none but on its mills' rings.
  Each tick takes a 240th of it, rounded up, or a 70th on damp ground, or all of it on blocked
  ground. Beyond 36 units from the nest's rim, only a footprint or a dab adds any.
- **A dab lays a strong spot where it's drawn, and nothing more than 12 units away.** That's
  measured to the middles of the ground's cells, which are 4 units across.
- **Drawing moves no ant, and changes nothing in the world but the scent.** The ground keeps one
  strength for each spot, with no record of who laid it, so ants can't treat yours differently.
- **No ant stands on blocked ground,** and the ground is blocked just under the discs of a root or a
  puddle, and at the field's edge. That the discs follow a shape's curve is only tested. That no
  mill starts on blocked ground is checked each time a level is set up.
- **A round never has more strokes than drops,** even by a forged link, and a stroke is at most 26
  dabs, each close to the one before. Any other dab on the field is accepted while the round lasts.
- **A stroke heads for the place that it's given.** Each dab is nearer to it than the last, and the
  stroke stops only within 8 units of it, at its 26th dab, at the field's edge or when the round
  ends. That this place is the one under the pointer is only tested.
- **Taking back a stroke gives back exactly one drop, and leaves the earlier strokes as they were
  drawn.** The ants and the scent are then just what those strokes give at the same tick, or at the
  round's end if that would have come sooner, so a replay gets to the same round. That the picture's
  paths forget the stroke too is only tested.
- **A stroke can be taken back at any moment of a round that's being played.** It's refused just in
  a replay, after the end, or with no stroke.
- **A round with a stroke ends just when every ant is home or its time is up.** One with no stroke
  ends after 45 seconds. Nothing in a round changes once it has ended.
- **Every ant is tracked.** From the first stroke on, recording every fourth tick adds each marching
  ant's place to its own path, and nothing else. That no such tick is missed is only tested.
- **The stars are as "How to play" says,** each for its own goal, and recording a round never lowers
  a best result.
- **Every made level that opens from a link can be won,** even if the link is forged: a round with
  just its solution's dabs ends with nine in ten home. That's checked each time a link is opened, by
  playing the solution through, and it's proved that no link skips the check. That a good link is
  accepted is only tested. A level that's played from "My levels" isn't checked again.
- **On a level that can be played,** no place in the nest or a band is under a root or a puddle or
  at the edge, and none is in two of them. That a level is never refused without such a reason, and
  that the right piece is marked, is only tested.
- **Adding, receiving, editing, playing or deleting one of "My levels" changes no other,** whatever
  their names. There are never more than 20, one is turned away only when there are 20, and a link's
  level that's already there adds nothing. That the eight levels' stars stay apart is only tested.
- **Of the levels that tabs have saved, none is left out of "My levels" for one with a later
  number,** and no received level is listed twice. One is left out only if 20 earlier ones are
  listed, or the same received level is. That numbers follow the clock, and that a save touches only
  its own level's key, is only tested. Chance keeps apart two numbers from the same millisecond, and
  fails once in a million times.
- **A made level's solution is its maker's first round with the most stars,** once one gets nine in
  ten home, and only a finished round on the level as it stands counts. Until then it has no hint
  and nothing to put in a link. A new name keeps the solution and the best result. It's only tested
  that "My levels" keeps them, that the hint shows the solution, that other edits take them away,
  and that Undo brings them back.

These are only tested:

- Two tabs that save without seeing each other leave what they would have by taking turns. That's
  tried on every pair of ten deeds, with 4 levels kept and with 19, and on links in real tabs.
- A made level is as it now stands after each of eight ways of starting it, and a round on an older
  version says that it wasn't kept.
- Undo asks just when a solution would go, and declining changes nothing.
- A stroke along the march empties a mill where one across or against it doesn't, and each level's
  mills hold together when left alone.
- Each hint earns three stars when it's drawn exactly, at once. The ants are chaotic, so at other
  times it can lose. In 20 fixed tries, from 2 to 40 seconds in, it earns three stars at least 18
  times when drawn exactly in a pause, and 16 when drawn at a hand's pace and up to 5 units off.
- An old link is refused or ends just as it did. That's tested on ten sample links, which cover
  every level, down to the scent on each spot.
- A copy of each of the eight levels has the same pieces, drops, time and seed as its original.
- A made level's link reads back as it was sent. Two samples are refused when cut short anywhere, or
  with any one character changed, and so are forgeries that break the editor's limits.
- A drag that's under way at a take back draws nothing more, and Pause and Fast stay as they were.
- The largest level plays at full speed, and its replay link is under 6,500 characters, besides the
  site's address.
- On the page, a replay or a link ends as its round did, at another frame rate too, and earns no
  stars.
- Spotting a new mill, and all that the page shows, saves and does with a pointer, a finger or the
  keys. A mouse draws only while its left button is down, and only the tool that began a stroke can
  carry it on.
- After the browser resets its graphics, the field, the editor's field and the picture of the trails
  are drawn again just as they were, and the round or the level carries on.
- The field has room in windows from 320 by 200 pixels up.
- The chimes play after any click, unless the sound is off. Nothing checks how they sound.

## The code

- site/src/rules has the game, in whole numbers, with no vars or views. Start at round.stet, and go
  down through world.stet to ant.stet and steering.stet. play.stet adds replays and taking back. For
  made levels, start at layout.stet, and go on to made.stet, shelf.stet ("My levels") and
  parcel.stet (their links).
- site/src/draw paints the canvases.
- site/src/game.stet has the page's state and its clock. hand.stet and cursor.stet turn input into
  strokes, and most of the files beside them are views.
- site/src/saved.stet has what's kept, with a key in the browser's storage for each level.
- site/src/editor is the editor. draft.stet has its level and Undo, and tools.stet its input.
- test has scripts that play the built site in Chromium, for what a page test can't hear or do.

If you change how ants behave, or change a level, raise `version` in rules/recording.stet, so that
older links are refused. The sample links in rules/old_links.txt fail their test until you do, and
rules/recording.tests says how to add the new version's. A hint can change without that. Made levels'
links carry the same `version`, but the solutions in "My levels" don't, so a change to the ants
would have to check those again.

The page uses Stet's look, icons, toasts, shortcuts, dialogs and undo. It leaves out widgets/tabs
for the levels, since an arrow key would throw away the round in play, and for the editor's tools,
which have no panels. A dialog for the results would cover the picture. "My levels" is a short list
with nothing to sort or filter, so it isn't an extra/data_table, and the editor's choices are plain
text, so they aren't widgets/menus. extra/gestures is for panning and zooming, which the field
doesn't do. Take back doesn't use extra/undo, which would put back an earlier moment, clock and all.
keyed.stet stands in for `storage.records`, which loads and saves a moment late. The page needs the
stars to choose its first level, and an edit shouldn't hold up closing the tab.
