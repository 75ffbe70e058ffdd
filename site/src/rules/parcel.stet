// What a link to a made level holds: the level, its solution, and perhaps a round to replay.
import bytes { Bytes }
import codec
import crc

import ./faults { is_playable }
import ./geometry { circle, point }
import ./layout { Drops, Layout, Mills, Name, Outlines, PlacedMill, Seconds, Spot, outlines_of }
import ./level { Level }
import ./made { Made }
import ./outcome { outcome_of }
import ./recording { lay_due, would_begin }
import ./round { Round }
import ./shape { Shape }
import ./stroke { Dab, Step }

pub data Parcel { name: Name, layout: Layout, solution: List<Dab>, replay: List<Dab>? }

// A level has no link of any kind until it's won.
pub fn parcel_of(made: Made, replay: List<Dab>?) -> Parcel? {
  claim (result is none) == (made.solution is none)

  Parcel { name: made.name, layout: made.layout, solution: try made.solution, replay }
}

pub fn Parcel.received(self) -> Made {
  claim result.layout == @layout and result.solution == @solution
  claim result.is_received and result.best.stars == 0 and result.best.home == 0

  Made { name: @name, layout: @layout, solution: @solution, is_received: true }
}

const longest_link = 8000

// The last bytes of a link are a CRC-32 of the others, which any one wrong character spoils.
const checksum_size = 4

pub fn Parcel.code(self) -> Text { @wire().code() }

// Anyone can forge a link, so this plays the solution through before it trusts the level.
pub fn from_code(code: Str) -> Parcel? {
  claim if result is some(opened) {
    is_playable(opened.layout) and is_solution(opened.received().level(), opened.solution)
  }

  opened = try unseal(code)?.parcel()
  if opened.replay is some(dabs) and not would_begin(dabs) { return none }
  if is_playable(opened.layout) and wins(opened.received().level(), opened.solution) {
    opened
  } else {
    none
  }
}

// A round with just these dabs ends with nine in ten home. By `replays_exactly`, so does its
// replay.
spec fn is_solution(level: Level, dabs: [Dab]) -> Bool {
  dabs.size > 0 and any round: Round {
    identical(round.level, level)
      and round.dabs == dabs
      and round.is_over()
      and round.world.home * 10 >= level.mills.sum(mill => mill.ants) * 9
  }
}

fn wins(level: Level, dabs: [Dab]) -> Bool {
  claim if result { is_solution(level, dabs) }

  var round = Round(level)
  lay_due(dabs, edit round)
  while not round.is_over() {
    round.advance()
    lay_due(dabs, edit round)
  }

  // A dab that the round refused would still show in the hint.
  round.has_begun() and round.dabs == dabs and outcome_of(round).meets(:nine_tenths)
}

// Knots and dabs are sent as columns, since a list of numbers takes at most two bytes for each.
data KnotColumns { xs: List<Int>, ys: List<Int>, radii: List<Int> }
data DabColumns { ticks: List<u16>, xs: List<u16>, ys: List<u16>, steps: List<Step> }

data Wire {
  version: Int,
  name: Text,
  nest: Spot,
  mills: List<PlacedMill>,
  roots: List<KnotColumns>,
  puddles: List<KnotColumns>,
  drops: Int,
  seconds: Int,
  seed: u8,
  solution: DabColumns,
  replay: DabColumns?,
}

Wire is Bytes

fn Wire.code(self) -> Text { seal(bytes.encode(self)) }

fn seal(take body: List<u8>) -> Text {
  body.put_le32(crc.crc32(0, body))
  codec.base64_url(body)
}

fn unseal(code: Str) -> Wire? {
  if code.size > longest_link { return none }
  sealed = try codec.from_base64_exact(code, codec.base64_url_safe)
  if sealed.size < checksum_size { return none }
  body = sealed[..sealed.size - checksum_size]
  if sealed.le32(body.size) != crc.crc32(0, body) { return none }
  bytes.try_decode<Wire>(body)
}

fn Parcel.wire(self) -> Wire {
  Wire {
    version: recording.version,
    name: @name,
    nest: @layout.nest,
    mills: @layout.mills,
    roots: @layout.roots.map(root => knot_columns(root)),
    puddles: @layout.puddles.map(puddle => knot_columns(puddle)),
    drops: @layout.drops,
    seconds: @layout.seconds,
    seed: @layout.seed,
    solution: dab_columns(@solution),
    replay: @replay.map(dabs => dab_columns(dabs)),
  }
}

fn Wire.parcel(self) -> Parcel? {
  claim @version == recording.version or result is none

  if @version != recording.version { return none }
  layout = Layout {
    nest: @nest,
    mills: try Mills.of(@mills),
    roots: try outlines_in(@roots),
    puddles: try outlines_in(@puddles),
    drops: try Drops.of(@drops),
    seconds: try Seconds.of(@seconds),
    seed: @seed,
  }

  replay: List<Dab>? = if @replay is some(columns) { try columns.dabs() } else { none }
  Parcel { name: try Name.of(@name), layout, solution: try @solution.dabs(), replay }
}

fn knot_columns(shape: Shape) -> KnotColumns {
  KnotColumns {
    xs: shape.knots.map(knot => knot.center.x),
    ys: shape.knots.map(knot => knot.center.y),
    radii: shape.knots.map(knot => knot.radius),
  }
}

fn KnotColumns.shape(self) -> Shape? {
  if @ys.size != @xs.size or @radii.size != @xs.size { return none }
  Shape { knots: List.filled_by(@xs.size, i => circle(@xs[i], @ys[i], @radii[i])) }
}

fn outlines_in(columns: [KnotColumns]) -> Outlines? {
  var shapes = List<Shape>()
  for it in columns { shapes.push(try it.shape()) }
  outlines_of(shapes)
}

fn dab_columns(dabs: [Dab]) -> DabColumns {
  DabColumns {
    ticks: dabs.map(dab => u16(dab.tick)),
    xs: dabs.map(dab => u16(dab.place.x)),
    ys: dabs.map(dab => u16(dab.place.y)),
    steps: dabs.map(dab => dab.step),
  }
}

fn DabColumns.dabs(self) -> List<Dab>? {
  size = @ticks.size
  if @xs.size != size or @ys.size != size or @steps.size != size { return none }
  List.filled_by(size, i => Dab { tick: @ticks[i], place: point(@xs[i], @ys[i]), step: @steps[i] })
}
