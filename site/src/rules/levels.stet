// The levels, in the order that they're offered.
import ./geometry { circle, point }
import ./level { Level }
import ./mill { Mill }
import ./shape { shape }

pub const levels: List<Level> = [the_ring()]

fn the_ring() -> Level {
  Level {
    name: "The Ring",
    advice: "Start on the ring, and draw away from it the way the ants are already going.",
    mills: [Mill { ring: circle(330, 400, 100), spin: :clockwise, ants: 150 }],
    nest: circle(690, 250, 42),
    roots: [
      shape([(-20, 60, 34), (130, 110, 24), (270, 90, 16), (400, 125, 8)]),
      shape([(990, 560, 36), (830, 540, 26), (700, 600, 17), (560, 590, 8)]),
    ],
    puddles: [shape([(90, 610, 38), (150, 635, 44), (215, 640, 28)])],
    drops: 3,
    seconds: 45,
    seed: 11,
    hint: [[point(318, 301), point(520, 274)]],
  }
}
