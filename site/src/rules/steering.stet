// How an ant chooses its way. All that it knows is what its five feelers report.
import ./scent { Strength }

// Angles are in half degrees. `gentleness` is how much an ant likes each turn, as a percentage.
pub table Feeler | angle: Int | turn: Int | gentleness: Int {
  ahead          | 0          | 0         | 100
  left           | -38        | -7        | 90
  right          | 38         | 7         | 90
  hard_right     | 76         | 14        | 47
  hard_left      | -76        | -14       | 47
}

// An ant turns toward the feeler that it picks, and farther for one that points farther out.
claim Feeler.ahead.turn == 0 and Feeler.ahead.angle == 0

claim every a: Feeler {
  every b: Feeler { (a.angle < b.angle) == (a.turn < b.turn) }
}

// A feeler either smells open ground, or meets an obstacle after this many clear paces.
pub type Reading = open(smell: Strength) | obstacle(after: Paces)
pub type Paces = Int where 0 <= it <= 2

pub data Senses {
  ahead: Reading,
  left: Reading,
  right: Reading,
  hard_right: Reading,
  hard_left: Reading,
}

pub fn Senses.of(self, feeler: Feeler) -> Reading {
  match feeler {
    :ahead => @ahead
    :left => @left
    :right => @right
    :hard_right => @hard_right
    :hard_left => @hard_left
  }
}

// Bare ground has this much pull, so that a faint whiff doesn't turn an ant aside.
const bare_ground = 4500

fn appeal(feeler: Feeler, reading: Reading) -> Int {
  match reading {
    :open(smell) => (bare_ground + smell) * feeler.gentleness
    // Between obstacles, the farthest wins, and then the hardest turn.
    :obstacle(paces) => paces * 100 + feeler.turn.abs()
  }
}

pub fn choose(senses: Senses) -> Feeler {
  // It never heads for an obstacle while some way is open.
  claim senses.of(result) is :open(_) or every other: Feeler { senses.of(other) is :obstacle(_) }
  claim every other: Feeler { not is_plainly_better(senses, other, result) }

  var best = Feeler.ahead, best_appeal = appeal(:ahead, senses.ahead)
  for feeler in Feeler.all {
    its_appeal = appeal(feeler, senses.of(feeler))
    if its_appeal > best_appeal { (best, best_appeal) = (feeler, its_appeal) }
  }

  best
}

// What "ants prefer strong trails and gentle turns" means, whatever the weights are. One open way
// beats another if it's stronger and no sharper, or gentler and no weaker, or overwhelming.
spec fn is_plainly_better(senses: Senses, way: Feeler, than: Feeler) -> Bool {
  :open(smell) = senses.of(way) else return false
  :open(rival) = senses.of(than) else return false
  (sharpness, rival_sharpness) = (way.angle.abs(), than.angle.abs())
  (smell > rival and sharpness <= rival_sharpness)
    or (smell >= rival and sharpness < rival_sharpness)
    or smell > 3 * rival + 6000
}
