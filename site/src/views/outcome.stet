// The card that takes the goal's place once it has been reached.
import icons { Icon }
import ../levels/course
import ../play
import ../progress
import ../rules/scores
import ./janitor
import ./stars { Stars }

pub view Outcome() {
  live moves = play.game.turns.size
  live par = play.current.par

  <section class="outcome">
    <Stars earned={scores.stars(@moves, @par)} is_fresh={true}/>
    <h3>
      "Won in {@moves.with_noun("move", "moves")}. "
      if @moves <= @par { "Nobody can do it in fewer." } else { "It can be done in {@par}." }
    </h3>
    <p>{play.current.lesson}</p>
    if course.after(play.current) is some(next) {
      // The focus scrolls a phone down to this, so it waits until the sweep has been seen.
      <a class="button primary" href="?level={next.id}" autofocus={janitor.is_done}>
        "Next level"<Icon name={icons.arrow_right}/>
      </a>
    } else {
      <strong>
        "That was the last level. You have {progress.total_stars} of {progress.possible_stars} stars."
      </strong>
    }
  </section>
}
