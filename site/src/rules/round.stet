// A round: the world, the clock, and the dabs that the player has laid so far.
import ./geometry { Point, is_near }
import ./level { Level }
import ./stroke { Dab, dabs_per_stroke }
import ./world { World }

part proofs/round

pub const ticks_per_second = 30

// The clock starts with the first stroke. A round in which none has come by now is over.
pub const longest_wait = 45 * ticks_per_second

pub type Round {
  pub readonly level: Level,
  pub readonly world: World,
  pub readonly tick: Int,
  pub readonly dabs: List<Dab>,
}
  // The same strokes at the same ticks give the same result, and nothing happens after the end.
  claim identical(some(@world), world_after(@level, @dabs, @tick))
  claim @tick >= 0 and every dab in @dabs { 0 <= dab.tick <= @tick and dab.place.is_on_field() }
  claim are_in_time_order(@dabs)
  // No round waits more than 45 seconds for its first stroke, or runs over its time after that.
  claim if @dabs.first() is some(first) {
    first.tick < 45 * 30 and @tick - first.tick <= @level.seconds * 30
  } else {
    @tick <= 45 * 30
  }
  // The ants that are marching and the ants that are home add up to the level's number.
  claim @world.marching.size + @world.home == @level.mills.sum(mill => mill.ants)
  // Nobody draws more strokes than they have drops, and each stroke is short and unbroken.
  claim @dabs.count(dab => dab.begins_stroke()) <= @level.drops
  claim every i, dab in @dabs { dab.begins_stroke() or (i > 0 and dab.follows(@dabs[i - 1])) }
  // Step's range gives this already, so it's only here to stop that from growing unnoticed.
  claim every dab in @dabs { 0 <= dab.step < 26 }
  claim every method { identical(@level, old @level) }

// The world as a function of the level, the dabs and the tick, and of nothing else. It's none if
// the round would have ended before then.
spec fn world_after(level: Level, dabs: [Dab], tick: Int) -> World? {
  decreases dabs.size + max(tick, 0)

  if dabs.last() is some(dab) and dab.tick == tick {
    earlier = dabs[..dabs.size - 1]
    undabbed = try world_after(level, earlier, tick)
    return if has_ended(level, earlier, tick, undabbed) {
      none
    } else {
      dabbed(undabbed, dab.place)
    }
  }

  if tick <= 0 { return fresh(level) }
  before = try world_after(level, dabs, tick - 1)
  if has_ended(level, dabs, tick - 1, before) { none } else { advanced(before) }
}

// A round ends when every ant is home or the time is up, and the clock starts at the first stroke.
spec fn has_ended(level: Level, dabs: [Dab], tick: Int, world: World) -> Bool {
  first = dabs.first() else return tick >= 45 * 30
  world.home == world.starting or tick - first.tick >= level.seconds * 30
}

spec fn are_in_time_order(dabs: [Dab]) -> Bool {
  every later in 0..dabs.size {
    every earlier in 0..later { dabs[earlier].tick <= dabs[later].tick }
  }
}

// These three are only for the function above, which can't edit a value itself. Their results are
// optional because a proof reads a call that panics as none.
fn fresh(level: Level) -> World? { World(level) }

fn dabbed(world: World, place: Point) -> World? {
  var after = copy world
  after.dab(place)
  after
}

fn advanced(world: World) -> World? {
  var after = copy world
  after.advance()
  after
}

pub fn Round.new(level: Level) -> Round { Round { level, world: World(level), tick: 0, dabs: [] } }

pub fn Round.has_begun(self) -> Bool { not @dabs.is_empty() }

pub fn Round.drops_left(self) -> Int { @level.drops - @dabs.count(dab => dab.begins_stroke()) }

// How many more dabs the latest stroke has room for.
pub fn Round.dabs_left(self) -> Int {
  if @dabs.last() is some(dab) { dabs_per_stroke - 1 - dab.step } else { 0 }
}

pub fn Round.ticks_played(self) -> Int {
  if @dabs.first() is some(dab) { @tick - dab.tick } else { 0 }
}

pub fn Round.ticks_left(self) -> Int { @level.seconds * ticks_per_second - @ticks_played() }

pub fn Round.is_over(self) -> Bool {
  claim result == has_ended(@level, @dabs, @tick, @world)

  if not @has_begun() { return @tick >= longest_wait }
  @world.marching.is_empty() or @ticks_left() <= 0
}

pub fn Round.advance(edit self) {
  claim if old @is_over() { identical(self, old self) } else { @tick == old @tick + 1 }
  claim @world.home >= old @world.home and @dabs == old @dabs

  if @is_over() { return }
  @world.advance()
  @tick += 1
}

// Lays the dab, unless the rules forbid it.
pub fn Round.lay(edit self, dab: Dab) -> Bool {
  claim result == (old self).may_lay(dab)
  claim if result { @dabs == old @dabs + [dab] } else { identical(self, old self) }

  // Drawing moves no ant, and takes no time.
  claim @world.marching == old @world.marching and @tick == old @tick

  if not @allows(dab) { return false }
  @world.dab(dab.place)
  @dabs.push(dab)
  true
}

// While the round lasts, a dab on the field can begin a stroke if there's a drop for it, or else
// carry the latest one on by a step.
pub spec fn Round.may_lay(self, dab: Dab) -> Bool {
  if has_ended(@level, @dabs, @tick, @world) or dab.tick != @tick { return false }
  if not (0 <= dab.place.x < 960 and 0 <= dab.place.y < 720) { return false }
  if dab.step == 0 {
    return @dabs.count(earlier => earlier.step == 0) < @level.drops
  }

  @dabs.last() is some(last) and dab.step == last.step + 1 and is_near(dab.place, 9, last.place)
}

fn Round.allows(self, dab: Dab) -> Bool {
  if @is_over() or dab.tick != @tick or not dab.place.is_on_field() { return false }
  if dab.begins_stroke() { return @drops_left() > 0 }
  @dabs.last() is some(previous) and dab.follows(previous)
}

// Whether `later` is this round after more ticks and dabs, or after none.
pub spec fn Round.leads_to(self, later: Round) -> Bool {
  identical(@level, later.level)
    and @tick <= later.tick
    and @dabs.size <= later.dabs.size
    and @dabs == later.dabs[..@dabs.size]
    and every i in @dabs.size..later.dabs.size { later.dabs[i].tick >= @tick }
}

// Spends a drop. Returns false if there's none to spend.
pub fn Round.begin_stroke(edit self, place: Point) -> Bool {
  spec dab = Dab { tick: old @tick, place, step: 0 }
  claim result == (old self).may_lay(dab)
  claim @dabs == if result { old @dabs + [dab] } else { old @dabs }

  @lay(Dab { tick: @tick, place, step: 0 })
}

// Carries the latest stroke on in a straight line, until it gets to `target` or runs dry.
pub fn Round.extend_stroke(edit self, target: Point) {
  // Carrying a stroke on costs no drop, moves no ant and takes no time.
  claim @drops_left() == old @drops_left()
  claim @world.marching == old @world.marching and @tick == old @tick

  // It keeps the dabs that there were, and each new one is the next on the way to the target.
  claim @dabs.size >= old @dabs.size and @dabs[..old @dabs.size] == old @dabs
  claim every i in old @dabs.size..@dabs.size {
    i > 0 and stroke.toward(@dabs[i - 1].place, target) == @dabs[i].place
  }

  // It stops only at the target, at its 26th dab, at the field's edge or at the end of the round.
  claim if @dabs.last() is some(tip) and stroke.toward(tip.place, target) is some(next) {
    tip.step == 25 or not next.is_on_field() or @is_over()
  }

  while @dabs_left() > 0 {
    last = @dabs[@dabs.size - 1]
    place = stroke.toward(last.place, target) else return
    if not @lay(Dab { tick: @tick, place, step: last.step + 1 }) { return }
  }
}
