// How a round went, and the stars that it earns.
import ./round { Round, ticks_per_second }

pub data Outcome { home: Int, marching: Int, drops_left: Int, seconds: Int }

pub fn outcome_of(round: Round) -> Outcome {
  claim result.home == round.world.home
  claim result.ants() == round.level.mills.sum(mill => mill.ants)
  claim result.drops_left == round.level.drops - round.dabs.count(dab => dab.step == 0)

  Outcome {
    home: round.world.home,
    marching: round.world.marching.size,
    drops_left: round.drops_left(),
    seconds: round.ticks_played() / ticks_per_second,
  }
}

pub fn Outcome.ants(self) -> Int { @home + @marching }

// Each goal that's met earns a star.
pub table Goal | label: Str {
  half         | "Half of the ants home"
  nine_tenths  | "Nine in ten home"
  thrifty      | "…and a drop to spare"
}

pub fn Outcome.meets(self, goal: Goal) -> Bool {
  // Each star that's lit is the one whose goal was met.
  claim if goal == :half { result == (@home >= @marching) }
  claim if goal == :nine_tenths { result == (@home >= 9 * @marching) }
  claim if goal == :thrifty { result == (@home >= 9 * @marching and @drops_left > 0) }

  is_nearly_all = @home * 10 >= @ants() * 9
  match goal {
    :half => @home * 2 >= @ants()
    :nine_tenths => is_nearly_all
    :thrifty => is_nearly_all and @drops_left > 0
  }
}

pub type Stars = Int where 0 <= it <= 3

pub fn Outcome.stars(self) -> Stars {
  spec has_half = @home >= @marching
  spec has_nine_in_ten = @home >= 9 * @marching
  claim result == Int(has_half) + Int(has_nine_in_ten) + Int(has_nine_in_ten and @drops_left > 0)

  // Saving drops earns nothing while more ants are lost than are home.
  claim if 0 <= @home < @marching { result == 0 }
  claim if @marching == 0 and @home > 0 { result >= 2 }

  Goal.all.count(goal => @meets(goal))
}

pub fn Outcome.headline(self) -> Text {
  if @marching == 0 { return "All {@home} ants are home!" }
  if @home == 0 { return "None of the {@marching} ants got home." }
  "{@home} of {@ants()} ants got home."
}
