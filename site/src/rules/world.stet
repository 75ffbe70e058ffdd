// The ants, their scent and the ground that they walk on, and how those change in a tick.
import random

import ./ant { Ant }
import ./geometry { Circle, Point }
import ./level { Level }
import ./scent { Scent }
import ./terrain { Terrain }

// What an ant lays at each step.
const footprint = 1300

// What the player lays at each dab of a stroke, and how far it spreads.
const dab_strength = 54_000
pub const dab_radius = 12

// The nest smells of ants too. Without that, a trail would end at its rim, and ants would shy off.
const nest_smell = 400
pub const nest_halo = 36

pub type World {
  pub readonly terrain: Terrain,
  pub readonly nest: Circle,
  pub readonly scent: Scent,
  pub readonly marching: List<Ant>,
  pub readonly home: Int,
  pub readonly starting: Int,
  // The ants that got home in the latest tick. They're already counted in `home`.
  pub readonly newcomers: List<Ant> = [],
}
  // No ant is ever lost or made up.
  claim @marching.size + @home == @starting and @home >= 0
  // No ant ever stands on a root, in a puddle or off the field.
  claim every ant in @marching { @terrain.is_open(ant.place()) }

pub fn World.new(level: Level) -> World {
  claim result.starting == level.mills.sum(mill => mill.ants)
  claim result.home == 0 and result.nest == level.nest

  terrain = Terrain(level.roots, level.puddles)
  var scent = Scent()
  for mill in level.mills { mill.wear_trail(edit scent) }
  marching = muster(level, terrain)
  World { terrain, nest: level.nest, scent, starting: marching.size, marching, home: 0 }
}

fn muster(level: Level, terrain: Terrain) -> List<Ant> {
  claim result.size == level.mills.sum(mill => mill.ants)
  claim every ant in result { terrain.is_open(ant.place()) }

  var rng = random.new(level.seed), ants = List<Ant>()
  for done, mill in level.mills {
    invariant ants.size == level.mills[..done].sum(earlier => earlier.ants)

    for index in 0..mill.ants {
      invariant ants.size == level.mills[..done].sum(earlier => earlier.ants) + index

      ant = mill.ant(index, ants.size, edit rng)
      if not terrain.is_open(ant.place()) { panic("a mill in {level.name} is on an obstacle") }
      ants.push(ant)
    }
  }

  ants
}

// Every ant steps by the scent as it was, so the order that they're in makes no difference.
pub fn World.advance(edit self) {
  spec stepped = (old @marching).map(ant => ant.step(old @terrain, old @scent))
  claim @marching == stepped.filter(ant => not @nest.has(ant.place()))
  claim @home == old @home + stepped.count(ant => @nest.has(ant.place()))
  claim @starting == old @starting and @nest == old @nest and identical(@terrain, old @terrain)

  ants = @marching.map(ant => ant.step(@terrain, @scent))
  @newcomers = ants.filter(ant => @nest.has(ant.place()))
  @home += @newcomers.size
  @marching = ants.filter(ant => not @nest.has(ant.place()))
  @scent.fade(@terrain)
  @scent.spread(Circle { ..@nest, radius: @nest.radius + nest_halo }, nest_smell)
  for ant in @marching {
    if ant.place().cell() is some(cell) { @scent.add(cell, footprint) }
  }
}

// This is all that the player can do to the world.
pub fn World.dab(edit self, place: Point) {
  claim identical(self, World { ..old self, scent: @scent })

  @scent.spread(Circle { center: place, radius: dab_radius }, dab_strength)
}
