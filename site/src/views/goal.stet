// The goal, as a small picture and as chalk marks on the floor.
import storage
import vectors { vec2 }
import ../player
import ../rules/attempt { Attempt }
import ../rules/floor { width }
import ../drawing/routes { Point, Route, center, route }
import ../rules/game { Game }
import ../rules/reach { Arrow }
import ../words
import ./pieces { ArrowShape, Diagram, floor_picture, translate }

live shows_chalk = storage.slot("chalk", true)

// The attempt whose goal is chalked on the floor, if any is.
live chalked_for: Attempt? = if @shows_chalk.value { player.current } else { none }
live chalked = @chalked_for?.missing() else []

// Real and chalked arrows share their lanes, so that neither hides the other.
pub fn route_on_floor(game: Game, arrow: Arrow) -> Route {
  route(game.floor, arrow, game.memory.arrows, @chalked)
}

pub view Goal(attempt: Attempt) {
  puzzle = attempt.puzzle

  <section class="goal">
    <header>
      <h3 class="eyebrow">"Goal"</h3>
      <small class="work-left muted">{words.work_left(attempt)}</small>
    </header>
    <Diagram
      floor={puzzle.floor}
      memory={puzzle.goal}
      role="img"
      aria-label={words.description(puzzle.goal)}
    />
    <label>
      <input
        type="checkbox"
        role="switch"
        checked={@shows_chalk.value}
        on.change={@shows_chalk.set(checked)}
      />
      "Chalk the goal on the floor"
    </label>
  </section>
}

pub view ChalkMarks() {
  if @chalked_for is some(attempt) {
    floor = attempt.puzzle.floor
    <g class="chalk-marks" aria-hidden="true">
      for arrow in @chalked key words.name(arrow) {
        <ArrowShape
          arrow={arrow}
          line={route_on_floor(attempt.game, arrow)}
          picture={floor_picture}
          is_chalk={true}
        />
      }
      for box in attempt.losses() {
        <rect
          class="outline"
          transform={translate(center(floor, box))}
          x="-30"
          y="-30"
          width="60"
          height="60"
          rx="10"
        />
      }
      for box in attempt.unwanted() {
        <path
          class="cross"
          transform={translate(cross_origin(center(floor, box)))}
          d="M 33 -47 l 14 14 m 0 -14 l -14 14"
        />
      }
    </g>
  }
}

// A cross goes at its box's top right corner, or at another if that one is against a wall.
fn cross_origin(box: Point) -> Point {
  box
    + vec2(if box.x > F64(width - 50) { -80.0 } else { 0.0 }, if box.y < 50.0 { 80.0 } else { 0.0 })
}
