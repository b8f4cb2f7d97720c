// The janitor and his dustpan. The rules remove a box at once, and he only acts that out afterward,
// so the player never has to wait for him.
import vectors { vec2 }
import ../drawing/routes { Point, center }
import ../play
import ../player
import ../rules/reach { Arrow, Node }

const home: Point = vec2(44.0, 560.0)

// From a box, this is where he stands to put his broom against it.
const stance: Point = vec2(-78.0, -18.0)

// These match the transitions in janitor.css.
const walk_time = 350ms
const stroke_time = 150ms

var carried: List<Node> = []
var visiting: Point? = none

live swept = play.game?.dustpan() else []
pub live in_pan = @swept.filter(box => @carried.has(box))
pub live is_done = @in_pan == @swept and @visiting is none

// The arrows of swept boxes that he hasn't reached yet.
pub live litter: List<Arrow> = (play.game?.turns else [])
  .flat_map(turn => turn.before.arrows.filter(arrow => turn.swept.has(arrow.owner)))
  .filter(arrow => not @in_pan.has(arrow.owner) and not @in_pan.has(arrow.target))

task do_rounds {
  restart on @swept

  @carried = @in_pan
  while @swept.first_where(box => not @carried.has(box)) is some(box) {
    @visiting = play.game.map(game => center(game.floor, box) + stance)
    await sleep(walk_time)
    @carried.push(box)
    await sleep(stroke_time)
  }

  @visiting = none
}

// Where a box lies in the dustpan, if it's there. They're heaped in rows of five.
pub fn place_in_pan(box: Node) -> Point? {
  at = try @in_pan.find(box)
  (row, column) = (F64(at / 5), F64(at % 5))
  vec2(672.0 - column * 36.0 - row * 16.0, 578.0 - row * 33.0)
}

pub view Dustpan() {
  <g aria-hidden="true">
    <path class="pan-handle" d="M 700 560 L 738 528"/>
    <path
      class="pan-back"
      d="M 494 602 L 600 548 Q 608 544 618 544 H 692 Q 704 544 704 556 V 602 Z"
    />
    <path class="pan-base" d="M 490 606 L 520 596 H 696 V 548 H 706 V 596 Q 706 606 696 606 Z"/>
  </g>
}

pub view Janitor() {
  live spot = @visiting else home

  <g
    class="janitor"
    class.working={@visiting is not none}
    class.pleased={player.is_won and @visiting is none}
    style.transform="translate({@spot.x}px, {@spot.y}px)"
    aria-hidden="true"
  >
    <ellipse class="shadow" cx="8" cy="49" rx="36" ry="5"/>
    <g class="figure">
      <Body/>
      <Head/>
      <Broom/>
    </g>
  </g>
}

view Body() {
  <path class="boots" d="M -15 40 h 12 v 9 h -16 q -1 -6 4 -9 M 3 40 h 12 q 6 3 5 9 h -17 z"/>
  <rect class="shirt" x="-21" y="-8" width="42" height="34" rx="14"/>
  <path
    class="overalls"
    d="M -13 -7 h 5 v 9 h 16 v -9 h 5 v 15 l 6 8 l -3 26 h -14 l -2 -10 l -2 10 h -14 l -3 -26 l 6 -8 z"
  />
  <path class="buttons" d="M -9 6 h 0.1 M 9 6 h 0.1"/>
}

view Head() {
  <circle class="skin" cy="-23" r="18"/>
  <path class="overalls" d="M -19 -29 q 0 -18 19 -18 q 15 0 18 12 q 11 0 11 6 z"/>
  <path class="eyes" d="M -3 -24 v 1.5 M 10 -24 v 1.5"/>
  <path class="whiskers" d="M 4 -18 q -12 -2 -15 9 q 10 2 15 -3 q 5 5 15 3 q -3 -11 -15 -9 z"/>
  <circle class="nose" cx="4" cy="-18" r="3.6"/>
}

view Broom() {
  <g class="broom">
    <path class="stick" d="M 26 -34 L 38 28"/>
    <path class="bristles" d="M 30 28 l 15 -3 l 12 22 l -28 3 z"/>
    <path class="binding" d="M 30 29 l 15 -3"/>
  </g>
  <path class="sleeve" d="M 17 1 L 30 6"/>
  <circle class="skin" cx="33" cy="6" r="5.5"/>
}
