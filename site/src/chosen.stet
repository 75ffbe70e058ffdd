// The level that's on screen, with its hint, and where a round's result on it is kept.
import ./rules/faults { is_playable }
import ./rules/geometry { Point }
import ./rules/level { Level }
import ./rules/levels { LevelIndex, levels }
import ./rules/made { Made }
import ./rules/outcome { outcome_of }
import ./rules/round { Round }
import ./rules/shelf { LevelId }
import ./saved
import ./stored

// A made level is held whole, since it may not be kept, or may be changed during the round.
pub type Choice = built_in(LevelIndex) | custom(Made, kept_as: LevelId?)

var choice = first_unwon()

// What the choice comes to, with "My levels" as it is now. The rest of this file goes by this.
pub type Standing =
  | built_in(LevelIndex)
  // A made level that isn't in "My levels".
  | unkept(Made)
  // One that is, with the name and the results that it has there.
  | kept(LevelId, Made)
  // Its pieces, drops or time have changed there, and the round is still on the older version.
  | outdated(LevelId, older: Made, latest: Made)

pub live standing: Standing = match @choice {
  :built_in(index) => :built_in(index)
  :custom(held, kept_as) => look_up(held, kept_as)
}

fn look_up(held: Made, kept_as: LevelId?) -> Standing {
  shelf = saved.my_levels

  // Another tab may have opened the same link, and been the one to keep it.
  found = if kept_as is some(id) and shelf.levels.has(id) { id } else { shelf.twin_of(held) }
  id = found else return :unkept(held)
  latest = shelf.levels[id]
  if latest.layout == held.layout { :kept(id, latest) } else { :outdated(id, held, latest) }
}

pub live index: LevelIndex? = if @standing is :built_in(index) { index } else { none }
pub live next_index = if @index is some(index) { LevelIndex.of(index + 1) } else { none }
pub live is_outdated = @standing is :outdated(_, _, _)

pub live kept_id: LevelId? = match @standing {
  :built_in(_) | :unkept(_) => none
  :kept(id, _) | :outdated(id, _, _) => id
}

// The version that the round is on, if it's a made level.
pub live made: Made? = match @standing {
  :built_in(_) => none
  :unkept(it) | :kept(_, it) | :outdated(_, it, _) => it
}

pub fn level() -> Level {
  match @standing {
    :built_in(index) => levels[index]
    :unkept(it) | :kept(_, it) | :outdated(_, it, _) => it.level()
  }
}

pub live hint: List<List<Point>> = match @standing {
  :built_in(index) => levels[index].hint
  :unkept(it) | :kept(_, it) | :outdated(_, it, _) => it.hint()
}

// The first level shows its hint without being asked.
pub var shows_hint = @index == 0

pub fn toggle_hint() { @shows_hint = not @shows_hint and not @hint.is_empty() }

pub fn hide_hint() { @shows_hint = false }

// This goes up each time that a level is opened, or another version of it.
pub var openings = 0

pub fn first_unwon() -> Choice {
  :built_in(levels.find_where(it => saved.best(it).stars == 0) else 0)
}

// Only game.stet calls these two, as it sets up a round to match.
pub fn open(choice: Choice) {
  @choice = choice
  @openings += 1
  @shows_hint = choice is :built_in(0)
}

// Moves on to the level as it now stands. It stays outdated only if that can't be played.
pub fn refresh() {
  stored.read_levels_again()
  match @standing {
    :kept(id, latest) => @choice = :custom(latest, id)
    :outdated(id, _, latest) if is_playable(latest.layout) => open(:custom(latest, id))
    else => {}
  }
}

// Keeps a finished round's result. Returns false if it counts for nothing, as its level is
// outdated.
pub fn record(round: Round) -> Bool {
  // Saving reads the storage again, so it comes before the test for another tab's change.
  if @kept_id is some(id) { saved.record_made(id, round) }
  if @is_outdated { return false }
  match edit @choice {
    :built_in(_) => saved.record(round.level, outcome_of(round))
    :custom(held, _) => held.record(round)
  }

  true
}
