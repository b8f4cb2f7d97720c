// The card that takes the goal's place once it has been reached.
import icons { Icon }
import ../levels/course
import ../levels/level { Level }
import ../progress
import ../rules/scores
import ./janitor
import ./stars { Stars }

pub view Outcome(played: Level, moves: Int) {
  <section class="outcome">
    <Stars earned={scores.stars(moves, played.par)} is_fresh={true}/>
    <h3>"Won in {moves.with_noun("move", "moves")}. {verdict(played, moves)}"</h3>
    <p>{played.lesson}</p>
    if played.kind is :made(_) {
      <a class="button primary" href="?" autofocus={janitor.is_done}>
        "Play the {course.levels.size} levels"<Icon name={icons.arrow_right}/>
      </a>
    } else if course.after(played) is some(next) {
      // The focus scrolls a phone down to this, so it waits until the sweep has been seen.
      <a class="button primary" href="?level={next.id}" autofocus={janitor.is_done}>
        "Next level"<Icon name={icons.arrow_right}/>
      </a>
    } else {
      <strong>
        "That was the last level. You have {progress.total_stars} of {progress.possible_stars} stars."
      </strong>
    }
  </section>
}

fn verdict(played: Level, moves: Int) -> Text {
  if moves > played.par { return "It can be done in {played.par}." }
  if not played.is_roomy() { return "Nobody can do it in fewer." }
  if moves == played.par {
    "That equals its maker."
  } else {
    "That beats its maker’s {played.par}."
  }
}
