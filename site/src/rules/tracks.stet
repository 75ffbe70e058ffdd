// Where each ant has been since the first stroke. This only watches, and has no effect on a round.
import ./ant { Ant }
import ./geometry { Circle, Point, point }
import ./round { Round }

const ticks_per_sample = 4

pub data Arrival { ant: Ant, tick: Int }

pub type Tracks {
  // There's a path for each ant, in the order of their ids.
  pub readonly paths: List<List<Point>>,
  pub readonly arrivals: List<Arrival> = [],
  recorded_tick: Int = 0,
}

pub fn Tracks.new(round: Round) -> Tracks {
  claim result.paths.size == round.world.starting and every path in result.paths { path.is_empty() }

  Tracks { paths: List.filled(round.world.starting, []) }
}

// Call this after each tick. A second call in the same tick does nothing.
pub fn Tracks.record(edit self, round: Round) {
  require @paths.size == round.world.starting
  claim @paths.size == old @paths.size and @recorded_tick == round.tick

  // From the first stroke on, every marching ant's place goes on its own path at every fourth tick.
  spec is_new = round.tick != old @recorded_tick
  spec is_due = is_new and round.dabs.size > 0 and round.tick % 4 == 0
  claim every ant in round.world.marching {
    if is_due { @paths[ant.id] == (old @paths)[ant.id] + [ant.place()] }
  }

  // Nothing else goes on a path, and nothing comes off one.
  claim every id, path in old @paths {
    @paths[id] == path or (is_due and any ant in round.world.marching { ant.id == id })
  }

  claim @arrivals
    == if is_new {
      old @arrivals + round.world.newcomers.map(ant => Arrival { ant, tick: round.tick })
    } else {
      old @arrivals
    }

  if round.tick == @recorded_tick { return }
  @recorded_tick = round.tick
  for ant in round.world.newcomers { @arrivals.push(Arrival { ant, tick: round.tick }) }
  if not round.has_begun() or round.tick % ticks_per_sample != 0 { return }
  for ant in round.world.marching { @paths[ant.id].push(ant.place()) }
}

// Loops whose centers are this near each other are the same mill.
const same_mill = 50

// It takes this many ants on one loop to call it a mill.
const fewest_ants = 8

// The mills that are going round now, other than those that the level began with.
pub fn Tracks.new_mills(self, round: Round) -> List<Circle> {
  loops = round.world.marching.filter_map(ant => latest_loop(@paths[ant.id]))
  var mills = List<Circle>()
  for ring in loops {
    is_known = mills.any(mill => are_alike(mill, ring))
      or round.level.mills.any(mill => are_alike(mill.ring, ring))
    if not is_known and loops.count(other => are_alike(other, ring)) >= fewest_ants {
      mills.push(ring)
    }
  }

  mills
}

fn are_alike(a: Circle, b: Circle) -> Bool { a.center.is_within(same_mill, b.center) }

// These are in samples, which are about 8 units apart.
const shortest_loop = 14
const longest_loop = 160
const overlap = 14

// The loop that a path has just closed, if it's going over its own steps in the same direction.
fn latest_loop(path: [Point]) -> Circle? {
  now = path.size - 1
  for then in reverse max(now - longest_loop, overlap)..=now - shortest_loop {
    if [0, overlap / 2, overlap].all(back => path[then - back].is_within(12, path[now - back])) {
      return circle_through(path[then..now])
    }
  }

  none
}

fn circle_through(points: [Point]) -> Circle {
  center = point(points.sum(p => p.x) / points.size, points.sum(p => p.y) / points.size)
  Circle { center, radius: points.sum(p => p.distance(center)) / points.size }
}
