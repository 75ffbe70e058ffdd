// The ants, their scent and the ground that they walk on, and how those change in a tick.
import random

import ./ant { Ant }
import ./geometry { Cell, Circle, Point, is_near, middle_of }
import ./level { Level }
import ./scent { Scent, faded, max_strength, share }
import ./terrain { Terrain, discs_of, ground_of }

// What an ant lays at each step.
const footprint = 1300

// What the player lays at each dab of a stroke, and how far it spreads.
const dab_strength = 54_000
pub const dab_radius = 12

// The nest smells of ants too. Without that, a trail would end at its rim, and ants would shy off.
const nest_smell = 400
pub const nest_halo = 36

pub type World {
  pub readonly terrain: Terrain,
  pub readonly nest: Circle,
  pub readonly scent: Scent,
  pub readonly marching: List<Ant>,
  pub readonly home: Int,
  pub readonly starting: Int,
  // The ants that got home in the latest tick. They're already counted in `home`.
  pub readonly newcomers: List<Ant> = [],
}
  // No ant is ever lost or made up.
  claim @marching.size + @home == @starting and @home >= 0
  // Each ant is one of those that the round began with, and none is there twice.
  claim every ant in @marching { 0 <= ant.id < @starting }
  claim are_in_order(@marching)
  // No ant ever stands on a root, in a puddle or off the field.
  claim every ant in @marching { @terrain.is_open(ant.place()) }

spec fn are_in_order(ants: [Ant]) -> Bool {
  every later in 0..ants.size {
    every earlier in 0..later { ants[earlier].id < ants[later].id }
  }
}

pub fn World.new(level: Level) -> World {
  claim result.starting == level.mills.sum(mill => mill.ants)
  claim result.home == 0 and result.nest == level.nest
  claim every cell: Cell {
    result.terrain.ground(cell) == ground_of(cell, discs_of(level.roots), discs_of(level.puddles))
  }

  // At first there's no scent but the mills' own rings.
  claim every cell: Cell {
    result.scent.strength(cell) == 0 or any mill in level.mills { mill.is_beside(cell) }
  }

  terrain = Terrain(level.roots, level.puddles)
  var scent = Scent()
  for mill in level.mills { mill.wear_trail(edit scent) }
  marching = muster(level, terrain)
  World { terrain, nest: level.nest, scent, starting: marching.size, marching, home: 0 }
}

fn muster(level: Level, terrain: Terrain) -> List<Ant> {
  claim result.size == level.mills.sum(mill => mill.ants)
  claim every i, ant in result { ant.id == i and terrain.is_open(ant.place()) }

  var rng = random.new(level.seed), ants = List<Ant>()
  for mill in level.mills {
    for index in 0..mill.ants {
      ant = mill.ant(index, ants.size, edit rng)
      if not terrain.is_open(ant.place()) { panic("a mill in {level.name} is on an obstacle") }
      ants.push(ant)
    }
  }

  ants
}

// Every ant steps by the scent as it was, so the order that they're in makes no difference.
pub fn World.advance(edit self) {
  spec stepped = (old @marching).map(ant => ant.step(old @terrain, old @scent))
  claim @marching == stepped.filter(ant => not @nest.has(ant.place()))
  claim @newcomers == stepped.filter(ant => @nest.has(ant.place()))
  claim @home == old @home + stepped.count(ant => @nest.has(ant.place()))
  claim @starting == old @starting and @nest == old @nest and identical(@terrain, old @terrain)

  // The scent fades, and then the nest and the marching ants add theirs.
  claim every cell: Cell {
    @scent.strength(cell) == with_footprints(background(old self, cell), @marching, cell)
  }

  // No trail comes from nowhere, or lasts without ants, beyond 36 units from the nest's rim.
  claim every cell: Cell {
    if not is_near(middle_of(cell), @nest.radius + 36, @nest.center)
        and every ant in @marching { ant.place().cell() != cell } {
      @scent.strength(cell) <= max(old @scent.strength(cell) - 1, 0)
    }
  }

  // An ant always lays more than fades, so it strengthens whatever it follows.
  claim every ant in @marching {
    @scent.at(ant.place()) >= min((old @scent).at(ant.place()) + 1, max_strength)
  }

  ants = @marching.map(ant => ant.step(@terrain, @scent))
  proof filter_keeps_order(ants, ant => not @nest.has(ant.place()))
  @newcomers = ants.filter(ant => @nest.has(ant.place()))
  @home += @newcomers.size
  @marching = ants.filter(ant => not @nest.has(ant.place()))
  @scent.fade(@terrain)
  @scent.spread(Circle { ..@nest, radius: @nest.radius + nest_halo }, nest_smell)
  lay_footprints(edit @scent, @marching)
  proof footprints_outweigh_fading(old self, @scent, @marching)
}

fn lay_footprints(edit scent: Scent, ants: [Ant]) {
  claim every cell: Cell {
    scent.strength(cell) == with_footprints(old scent.strength(cell), ants, cell)
  }

  for ant in ants {
    if ant.place().cell() is some(cell) { scent.add(cell, footprint) }
  }
}

// What a cell would hold a tick later if no ant trod on it.
spec fn background(world: World, cell: Cell) -> Int {
  left = faded(world.scent.strength(cell), world.terrain.ground(cell))
  min(
    left + share(world.nest.center, world.nest.radius + nest_halo, nest_smell, cell),
    max_strength,
  )
}

spec fn with_footprints(strength: Int, ants: [Ant], cell: Cell) -> Int {
  min(strength + footprint * ants.count(ant => ant.place().cell() == cell), max_strength)
}

// This is all that the player can do to the world.
pub fn World.dab(edit self, place: Point) {
  claim identical(self, World { ..old self, scent: @scent })
  claim every cell: Cell {
    @scent.strength(cell)
      == min(old @scent.strength(cell) + share(place, dab_radius, dab_strength, cell), max_strength)
  }

  // A dab rubs nothing out, lays nothing more than 12 units away, and leaves a strong spot.
  claim every cell: Cell { @scent.strength(cell) >= old @scent.strength(cell) }
  claim every cell: Cell {
    is_near(middle_of(cell), 12, place) or @scent.strength(cell) == old @scent.strength(cell)
  }

  claim if place.is_on_field() { @scent.at(place) >= 45_000 }

  @scent.spread(Circle { center: place, radius: dab_radius }, dab_strength)
}

proof fn footprints_outweigh_fading(before: World, scent: Scent, ants: [Ant]) {
  require every ant in ants { before.terrain.is_open(ant.place()) }
  require every cell: Cell {
    scent.strength(cell) == with_footprints(background(before, cell), ants, cell)
  }

  claim every ant in ants {
    scent.at(ant.place()) >= min(before.scent.at(ant.place()) + 1, max_strength)
  } by {
    if ant.place().cell() is some(cell) {
      // This is the most that fades in a tick, from the strongest scent on damp ground.
      prove background(before, cell) >= before.scent.strength(cell) - 858
    }
  }
}

proof fn filter_keeps_order(ants: [Ant], is_kept: fn(Ant) -> Bool) {
  require are_in_order(ants)
  claim are_in_order(ants.filter(is_kept))
}
