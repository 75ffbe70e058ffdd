// The levels, in the order that they're offered. A mill keeps its size best with about one and a
// half ants to each unit of its radius.
import ./geometry { Point, circle, point }
import ./level { Level }
import ./mill { Mill }
import ./shape { shape }

pub const levels: List<Level> = [
  the_ring,
  round_the_root,
  rain_pools,
  the_handrail,
  twin_mills,
  switchback,
  the_hollow,
  the_great_march,
]

pub type LevelIndex = Int where 0 <= it < levels.size

fn path(points: [(Int, Int)]) -> List<Point> { points.map(((x, y)) => point(x, y)) }

const the_ring = Level {
  name: "The Ring",
  advice: "Start on the ring, and draw away from it the way the ants are already going.",
  mills: [Mill { ring: circle(330, 400, 100), spin: :clockwise, ants: 150 }],
  nest: circle(690, 250, 42),
  roots: [
    shape([(-20, 60, 34), (130, 110, 24), (270, 90, 16), (400, 125, 8)]),
    shape([(990, 560, 36), (830, 540, 26), (700, 600, 17), (560, 590, 8)]),
  ],
  puddles: [shape([(90, 610, 38), (150, 635, 44), (215, 640, 28)])],
  drops: 3,
  seconds: 45,
  seed: 11,
  hint: [path([(318, 301), (520, 274)])],
}

const round_the_root = Level {
  name: "Round the Root",
  advice: "This mill turns the other way. Ants won't take a sharp corner, so swing wide.",
  mills: [Mill { ring: circle(230, 400, 100), spin: :counterclockwise, ants: 150 }],
  nest: circle(730, 290, 42),
  roots: [
    shape([(430, -30, 44), (470, 130, 32), (455, 290, 22), (500, 440, 9)]),
    shape([(462, 110, 20), (570, 130, 14), (670, 95, 7)]),
    shape([(-20, 690, 28), (130, 650, 18), (270, 670, 8)]),
  ],
  puddles: [shape([(790, 630, 36), (850, 590, 50), (880, 520, 30)])],
  drops: 3,
  seconds: 40,
  seed: 12,
  hint: [path([(215, 499), (415, 530)]), path([(450, 533), (520, 525), (580, 495), (625, 447)])],
}

const rain_pools = Level {
  name: "Rain Pools",
  advice: "Scent fades fast on the dark, damp ground round a puddle. Don't draw there too early.",
  mills: [Mill { ring: circle(170, 210, 95), spin: :counterclockwise, ants: 140 }],
  nest: circle(775, 140, 42),
  roots: [shape([(-20, 560, 30), (110, 590, 20), (200, 680, 9)])],
  puddles: [
    shape([(470, 70, 34), (430, 150, 50), (425, 230, 62), (460, 290, 64)]),
    shape([(320, 450, 38), (420, 490, 66), (540, 510, 84), (650, 480, 58), (715, 520, 34)]),
    shape([(660, 170, 28), (640, 240, 44), (600, 300, 52)]),
    shape([(850, 470, 34), (890, 400, 50), (900, 320, 30)]),
  ],
  drops: 4,
  seconds: 35,
  seed: 13,
  hint: [
    path([(130, 296), (220, 335), (315, 365)]),
    path([(350, 373), (450, 390), (550, 390)]),
    path([(600, 385), (670, 365), (720, 320), (748, 260)]),
  ],
}

const the_handrail = Level {
  name: "The Handrail",
  advice: "You haven't the scent to draw the whole way. Let the long root do the steering.",
  mills: [Mill { ring: circle(190, 200, 95), spin: :counterclockwise, ants: 140 }],
  nest: circle(835, 150, 42),
  roots: [
    shape([
      (-20, 500, 40), (200, 560, 32), (430, 640, 28), (660, 610, 23), (820, 480, 17), (870, 310, 8),
    ]),
    shape([(520, -30, 36), (500, 120, 24), (545, 250, 9)]),
  ],
  puddles: [shape([(480, 390, 40), (560, 410, 56), (640, 360, 40)])],
  drops: 2,
  seconds: 40,
  seed: 14,
  hint: [path([(118, 263), (190, 345), (250, 412)])],
}

const twin_mills = Level {
  name: "Twin Mills",
  advice: "Two mills can share one highway, if they join it at a gentle angle.",
  mills: [
    Mill { ring: circle(190, 180, 75), spin: :counterclockwise, ants: 110 },
    Mill { ring: circle(190, 540, 75), spin: :clockwise, ants: 110 },
  ],
  nest: circle(840, 470, 42),
  roots: [
    shape([(600, -30, 42), (560, 120, 30), (590, 230, 20), (565, 305, 9)]),
    shape([(520, 750, 42), (570, 610, 30), (545, 500, 20), (565, 415, 9)]),
  ],
  puddles: [shape([(770, 250, 34), (830, 210, 52), (860, 130, 38)])],
  drops: 4,
  seconds: 40,
  seed: 15,
  hint: [
    path([(166, 259), (259, 286), (356, 322)]),
    path([(166, 471), (258, 436), (353, 401)]),
    path([(431, 362), (555, 348), (626, 379)]),
  ],
}

const switchback = Level {
  name: "Switchback",
  advice: "Ants run straight across bare ground. Save your scent for the bends.",
  mills: [Mill { ring: circle(160, 150, 85), spin: :counterclockwise, ants: 125 }],
  nest: circle(830, 430, 42),
  roots: [
    shape([(330, -30, 40), (345, 130, 30), (320, 290, 20), (350, 430, 9)]),
    shape([(620, 750, 42), (600, 590, 30), (630, 430, 20), (605, 290, 9)]),
  ],
  puddles: [shape([(70, 620, 40), (130, 660, 44)]), shape([(800, 60, 30), (880, 80, 46)])],
  drops: 5,
  seconds: 40,
  seed: 16,
  hint: [
    path([(95, 189), (178, 363)]),
    path([(189, 403), (249, 464), (300, 499), (355, 483)]),
    path([(395, 489), (433, 436), (467, 370), (498, 313)]),
    path([(509, 275), (556, 245), (619, 217), (662, 238), (675, 259)]),
  ],
}

const the_hollow = Level {
  name: "The Hollow",
  advice: "The only way out faces away from home. Bring them round without closing a loop.",
  mills: [Mill { ring: circle(450, 350, 85), spin: :clockwise, ants: 125 }],
  nest: circle(800, 130, 42),
  roots: [
    shape([
      (990, 400, 40), (800, 390, 33), (670, 335, 28), (590, 220, 21), (460, 185, 15), (330, 225, 8),
    ]),
    shape([(690, 350, 21), (610, 470, 21), (490, 530, 15), (350, 520, 8)]),
    shape([(-20, 160, 30), (70, 175, 20), (125, 230, 13), (130, 290, 7)]),
  ],
  puddles: [
    shape([(70, 560, 36), (120, 620, 52), (210, 650, 34)]),
    shape([(760, 590, 34), (840, 600, 48)]),
  ],
  drops: 4,
  seconds: 35,
  seed: 17,
  hint: [
    path([(437, 431), (335, 400), (279, 381), (269, 347)]),
    path([(237, 317), (229, 242), (253, 179), (299, 149)]),
    path([(349, 108), (424, 96), (550, 105)]),
  ],
}

const the_great_march = Level {
  name: "The Great March",
  advice: "Three mills, and one way home. Lead one into the next, and they'll march out together.",
  mills: [
    Mill { ring: circle(150, 560, 70), spin: :clockwise, ants: 100 },
    Mill { ring: circle(210, 160, 70), spin: :counterclockwise, ants: 100 },
    Mill { ring: circle(520, 440, 70), spin: :clockwise, ants: 100 },
  ],
  nest: circle(850, 130, 42),
  roots: [
    shape([(620, -30, 40), (590, 90, 28), (620, 190, 17), (600, 260, 8)]),
    shape([(990, 620, 40), (850, 560, 28), (770, 470, 17), (760, 410, 8)]),
    shape([(-20, 350, 28), (90, 360, 17), (190, 340, 8)]),
  ],
  puddles: [shape([(380, 640, 34), (470, 650, 46), (570, 660, 30)])],
  drops: 5,
  seconds: 40,
  seed: 18,
  hint: [
    path([(125, 495), (310, 420)]),
    path([(185, 226), (365, 313)]),
    path([(450, 368), (540, 368), (645, 345)]),
    path([(680, 328), (740, 285), (800, 200)]),
  ],
}
