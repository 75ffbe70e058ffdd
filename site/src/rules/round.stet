// A round: the world, the clock, and the dabs that the player has laid so far.
import ./geometry { Point }
import ./level { Level }
import ./stroke { Dab, dabs_per_stroke }
import ./world { World }

pub const ticks_per_second = 30

// The clock starts with the first stroke. A round in which none has come by now is over.
pub const longest_wait = 45 * ticks_per_second

pub type Round {
  pub readonly level: Level,
  pub readonly world: World,
  pub readonly tick: Int,
  pub readonly dabs: List<Dab>,
}
  // The same strokes at the same ticks give the same result.
  claim identical(some(@world), world_after(@level, @dabs, @tick))
  claim @tick >= 0 and every dab in @dabs { dab.tick <= @tick }
  // The ants that are marching and the ants that are home add up to the level's number.
  claim @world.marching.size + @world.home == @level.mills.sum(mill => mill.ants)
  // Nobody draws more strokes than they have drops, and each stroke is short and unbroken.
  claim @dabs.count(dab => dab.begins_stroke()) <= @level.drops
  claim every i, dab in @dabs { dab.begins_stroke() or (i > 0 and dab.follows(@dabs[i - 1])) }

// The world as a function of the level, the dabs and the tick, and of nothing else.
spec fn world_after(level: Level, dabs: [Dab], tick: Int) -> World? {
  decreases dabs.size + max(tick, 0)

  if dabs.last() is some(dab) and dab.tick == tick {
    return dabbed(try world_after(level, dabs[..dabs.size - 1], tick), dab.place)
  }

  if tick <= 0 { fresh(level) } else { advanced(try world_after(level, dabs, tick - 1)) }
}

// These three are only for the function above, which can't edit a value itself. Their results are
// optional because a proof reads a call that panics as none.
fn fresh(level: Level) -> World? { World(level) }

fn dabbed(world: World, place: Point) -> World? {
  var after = copy world
  after.dab(place)
  after
}

fn advanced(world: World) -> World? {
  var after = copy world
  after.advance()
  after
}

pub fn Round.new(level: Level) -> Round { Round { level, world: World(level), tick: 0, dabs: [] } }

pub fn Round.has_begun(self) -> Bool { not @dabs.is_empty() }

pub fn Round.drops_left(self) -> Int { @level.drops - @dabs.count(dab => dab.begins_stroke()) }

// How many more dabs the latest stroke has room for.
pub fn Round.dabs_left(self) -> Int {
  if @dabs.last() is some(dab) { dabs_per_stroke - 1 - dab.step } else { 0 }
}

pub fn Round.ticks_played(self) -> Int {
  if @dabs.first() is some(dab) { @tick - dab.tick } else { 0 }
}

pub fn Round.ticks_left(self) -> Int { @level.seconds * ticks_per_second - @ticks_played() }

pub fn Round.is_over(self) -> Bool {
  if not @has_begun() { return @tick >= longest_wait }
  @world.marching.is_empty() or @ticks_left() <= 0
}

pub fn Round.advance(edit self) {
  claim if old @is_over() { identical(self, old self) } else { @tick == old @tick + 1 }
  claim @world.home >= old @world.home and @dabs == old @dabs

  if @is_over() { return }
  @world.advance()
  @tick += 1
}

// Lays the dab, unless the rules forbid it.
pub fn Round.lay(edit self, dab: Dab) -> Bool {
  claim result == old @allows(dab)
  claim if result { @dabs == old @dabs + [dab] } else { identical(self, old self) }

  // Drawing moves no ant, and takes no time.
  claim @world.marching == old @world.marching and @tick == old @tick

  if not @allows(dab) { return false }
  @world.dab(dab.place)
  @dabs.push(dab)
  true
}

fn Round.allows(self, dab: Dab) -> Bool {
  if @is_over() or dab.tick != @tick or not dab.place.is_on_field() { return false }
  if dab.begins_stroke() { return @drops_left() > 0 }
  @dabs.last() is some(previous) and dab.follows(previous)
}

// Spends a drop. Returns false if there's none to spend.
pub fn Round.begin_stroke(edit self, place: Point) -> Bool {
  @lay(Dab { tick: @tick, place, step: 0 })
}

// Carries the latest stroke on in a straight line, until it gets to `target` or runs dry.
pub fn Round.extend_stroke(edit self, target: Point) {
  while @dabs_left() > 0 {
    last = @dabs[@dabs.size - 1]
    place = stroke.toward(last.place, target) else return
    if not @lay(Dab { tick: @tick, place, step: last.step + 1 }) { return }
  }
}

// Draws a whole stroke through some points, within one tick.
pub fn Round.draw_stroke(edit self, points: [Point]) {
  if not @begin_stroke(points.first() else return) { return }
  for target in points[1..] { @extend_stroke(target) }
}
