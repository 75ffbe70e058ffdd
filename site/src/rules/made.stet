// A level that a player has made or been sent, with what they've earned on it.
import ./geometry { Point }
import ./layout { Layout, Name }
import ./level { Level }
import ./outcome { outcome_of }
import ./progress { Best }
import ./round { Round }
import ./stroke { Dab }

pub data Made {
  name: Name,
  layout: Layout,
  // The dabs of the round that won the level, if any has.
  solution: List<Dab>? = none,
  best: Best = Best {},
  is_received: Bool = false,
}

pub fn Made.level(self) -> Level { @layout.level(@name) }

pub fn Made.is_won(self) -> Bool { @solution is not none }

// Whether two are the same level: the same name, pieces, drops and time. What's been earned on
// them, and where they came from, may differ.
pub fn Made.is_same_level(self, other: Made) -> Bool {
  @name == other.name and @layout == other.layout
}

// The solution's strokes, each as the places of its dabs.
pub fn Made.hint(self) -> List<List<Point>> {
  claim if @solution is none { result.is_empty() }

  var strokes = List<List<Point>>()
  for dab in @solution else [] {
    if dab.begins_stroke() { strokes.push([]) }
    strokes[strokes.size - 1].push(dab.place)
  }

  strokes
}

// Whether the round was played to its end on this level as it stands, under whatever name.
pub fn Made.counts(self, round: Round) -> Bool {
  claim result
    == (round.dabs.size > 0
      and round.is_over()
      and Level { ..round.level, name: @name } == @level())

  round.has_begun() and round.is_over() and Level { ..round.level, name: @name } == @level()
}

pub fn Made.record(edit self, round: Round) {
  claim self == Made { ..old self, solution: @solution, best: @best }

  spec counts = (old self).counts(round)
  spec stars = outcome_of(round).stars()
  claim if counts {
    @best.stars == max(old @best.stars, stars)
      and @best.home == max(old @best.home, round.world.home)
  } else {
    @best == old @best
  }

  // The solution is the maker's first round with the most stars, once one gets nine in ten home.
  spec is_win = counts and round.world.home >= 9 * round.world.marching.size
  claim if is_win and not @is_received and (old @solution is none or stars > old @best.stars) {
    @solution == round.dabs
  } else {
    @solution == old @solution
  }

  if not @counts(round) { return }
  latest = outcome_of(round)
  is_better = not @is_won() or latest.stars() > @best.stars
  if latest.meets(:nine_tenths) and is_better and not @is_received { @solution = round.dabs }
  @best = Best { stars: max(@best.stars, latest.stars()), home: max(@best.home, latest.home) }
}

// Takes on another version of this level. An edit's has no solution or best result, and Undo's has
// those that it had. If only the name differs, what's been earned stays.
pub fn Made.revise(edit self, version: Made) {
  claim if version.layout == old @layout {
    self == Made { ..old self, name: version.name }
  } else {
    self == version
  }

  if version.layout == @layout { @name = version.name } else { self = version }
}
