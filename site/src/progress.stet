// The scores that are saved in this browser.
import storage
import ./levels/course
import ./levels/level { Level }
import ./rules/scores { Scores }

pub const possible_stars = scores.most_stars * course.levels.size

live saved = storage.slot("scores", Scores {})

pub live total_stars = course.levels.sum(one => stars(one))

pub fn best(played: Level) -> Int? { @saved.value.fewest_moves.get(played.id) }

pub fn stars(played: Level) -> Int {
  best(played).map(moves => scores.stars(moves, played.par)) else 0
}

pub fn first_unwon() -> Level {
  course.levels.first_where(one => best(one) is none) else course.levels[0]
}

pub fn record_win(played: Level, moves: Int) { @saved.change(it => it.record(played.id, moves)) }
