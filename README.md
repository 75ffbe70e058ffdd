# Break the Ant Mill

Army ants follow one another's scent so faithfully that they can end up marching in a ring. In this
game you get a few drops of scent to peel them off it, and lead them home past roots and puddles
without starting another.

It's a web page, written in Stet. Stet's pages are experimental, and this one has only been tried in
Chromium.

    stet run --watch    # serves it at http://127.0.0.1:8080, with Node 22.15 or later
    stet test           # the page's tests need Chromium
    stet prove
    stet release        # writes the site to site/dist

## How to play

Drag from the ring, the way the ants are already going. Each drop makes one short stroke, which soon
fades unless ants follow it, and fades faster on the damp ground round a puddle. The clock starts
with your first stroke. The round ends when every ant is home or the time is up, with the count and
a picture of every ant's trail. You can save the picture, watch a replay, or copy a link that
replays the round for a friend.

There are eight levels, each with a hint. You earn a star for getting half of the ants home, another
for nine in ten, and a third for doing that with a drop to spare. Your browser keeps your best.

P pauses, and you can draw while it's paused. F runs four times as fast, R restarts, and H shows the
hint. To draw by keyboard, tab to the field, move with the arrows, and press Enter at each end of a
stroke.

Some things that you might not expect:

- A click, or a drag of less than about an ant's length, costs no drop.
- The nest gives off ordinary scent a little way out. That's all that an ant knows of it.
- A mill that nobody has touched for 45 seconds is set up again, since it would slowly drift.
- A replay earns no stars.

## Its rules

These are proved, for every level and every way of playing. The proofs are about the code in
site/src/rules, and cover calls that return.

- **No ant is lost or made up.** The ants marching and the ants home always add up to the level's
  number. An ant is counted home just when it steps into the nest, and the count never falls.
- **The same strokes at the same ticks give the same result.** A round's ants and scent are always
  what one function gives for its level, its dabs of scent and its tick.
- **Ants steer only by what's near them.** An ant, which carries its own seed, takes the same step
  in any two worlds whose scent and obstacles agree within 39 units of it each way. The field is 960
  by 720.
- **They prefer strong trails and gentle turns.** Of the five ways that an ant feels, it never picks
  one over an open way that's stronger and no sharper, or gentler and no weaker, and never picks a
  blocked way while one is open. That its feelers point the right way is only tested.
- **Drawing moves no ant, and changes nothing in the world but the scent.** The ground keeps one
  strength for each spot, with no record of who laid it, so ants can't treat yours differently.
- **No ant stands on blocked ground.** That roots, puddles and the field's edge block the right
  ground is only tested.
- **Nobody draws more strokes than they have drops,** even by a forged link, and a stroke is at most
  26 dabs, each close to the one before.
- **Recording a round never lowers a best result.**

These are only tested:

- Scent fades in play, ants strengthen what they follow, and a stroke along the march empties a mill
  where one across or against it doesn't.
- Each level's mills hold together when left alone, and its hint earns three stars when it's drawn
  exactly, at once. A rougher copy usually works, but the ants do wobble.
- A replay or a link ends as its round did, at another frame rate too.
- Spotting a new mill, the stars' thresholds, and all that the page shows and does with a pointer,
  a finger or the keys.

Nothing checks how the chimes sound.

## The code

- site/src/rules has the game, in whole numbers, with no vars or views. Start at round.stet, and go
  down through world.stet to ant.stet and steering.stet.
- site/src/draw paints the canvases.
- site/src/game.stet has the page's state and its clock. hand.stet and cursor.stet turn input into
  strokes, and most of the files beside them are views.

If you change how ants behave, or change a level, raise `version` in rules/recording.stet, so that
older links are refused.

The page uses Stet's look, icons, toasts and shortcuts. It leaves out widgets/tabs for the levels,
since an arrow key would throw away the round in play, and widgets/dialog for the results, which
would cover the picture. extra/gestures is for panning and zooming, which the field doesn't do.
