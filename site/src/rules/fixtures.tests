import ./geometry { circle }
import ./level { Level }
import ./mill { Mill }

// A clockwise mill on bare ground. Its ants pass (300, 310) on their way to the right, where the
// nest is straight ahead of them.
pub fn clearing(ants: Size = 140) -> Level {
  Level {
    name: "Clearing",
    advice: "",
    mills: [Mill { ring: circle(300, 400, 90), spin: :clockwise, ants }],
    nest: circle(580, 310, 40),
    drops: 2,
    seconds: 30,
    seed: 1,
  }
}
