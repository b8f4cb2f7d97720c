// The scores and the half-played levels that are saved in this browser.
import storage
import ./levels/course
import ./levels/level { Level }
import ./rules/attempt { Attempt }
import ./rules/reach { Arrow }
import ./rules/scores { Scores }

pub const possible_stars = scores.most_stars * course.levels.size

live saved = storage.slot("scores", Scores {})

// The moves so far in each level that's half played, by its id.
live unfinished = storage.slot("unfinished", Map<Text, List<Arrow>>())

pub live total_stars = course.levels.sum(one => stars(one))

pub fn best(played: Level) -> Int? { @saved.value.fewest_moves.get(played.id) }

pub fn stars(played: Level) -> Int {
  best(played).map(moves => scores.stars(moves, played.par)) else 0
}

pub fn first_unwon() -> Level {
  course.levels.first_where(one => best(one) is none) else course.levels[0]
}

pub fn resume(played: Level) -> Attempt {
  attempt.resume(played.puzzle, @unfinished.value.get(played.id) else [])
}

// A won game leaves only its score, so that the level starts afresh next time.
pub fn save(played: Level, attempt: Attempt) {
  if attempt.is_won() {
    @saved.change(it => it.record(played.id, attempt.game.turns.size))
  }

  moves = if attempt.is_won() { [] } else { attempt.game.moves_made() }
  @unfinished.change(it => it[played.id] = moves)
}
