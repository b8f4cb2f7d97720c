// The floor on which the game is played.
import ../drawing/routes { Point, Route, center, face, loose_route, route, tail_outline }
import ../hand
import ../play
import ../player
import ../rules/floor { Floor, height, stretch, width }
import ../rules/game { Game }
import ../rules/memory { Memory }
import ../rules/reach { Arrow, Field, Node, handles, is_handle }
import ../words
import ./dragging
import ./gesture { Pressable }
import ./goal
import ./janitor { Dustpan, Janitor }
import ./pieces {
  AllBut, ArrowShape, BetweenPieces, Halo, Shape, floor_picture, hall_height, translate,
}
import ./program

data Drawn { arrow: Arrow, line: Route }

live drawn: List<Drawn> = play.game.map(game => game.memory.arrows.map(arrow => Drawn {
  arrow,
  line: goal.route_on_floor(game, arrow),
})) else []

pub view Board(game: Game) {
  // A swept box stands in its place until the janitor comes for it.
  live standing = handles + game.start.boxes.filter(box => not janitor.in_pan.has(box))

  <svg
    class="board"
    class.aiming={hand.arrow is not none}
    class.dragging={dragging.tip is not none}
    class.won={player.is_won}
    viewBox="0 0 {width} {height + hall_height}"
    role="group"
    aria-label="Boxes and arrows"
    on.pointermove={dragging.follow(event)}
    on.pointerup={dragging.release(event)}
    on.pointercancel={dragging.cancel()}
  >
    <Tiles
      reach_from={hand.arrow.map(arrow => center(game.floor, arrow.owner))}
      on.click={hand.put_down()}
    />
    <BetweenPieces floor={game.floor} nodes={@standing} picture={floor_picture}/>
    <goal.ChalkMarks/>
    <program.Caption/>
    <Dustpan/>
    <g class="litter" aria-hidden="true">
      for arrow in janitor.litter key words.name(arrow) {
        <ArrowShape
          arrow={arrow}
          line={route(game.floor, arrow, janitor.litter)}
          picture={floor_picture}
        />
      }
    </g>
    for node in handles + game.start.boxes {
      <Placed floor={game.floor} memory={game.memory} node={node}/>
    }
    <Arrows floor={game.floor}/>
    <Janitor/>
    if hand.arrow is some(arrow) and dragging.tip is some(tip) {
      <Loose floor={game.floor} arrow={arrow} tip={tip}/>
    }
  </svg>
}

// This is an svg of its own, so that it clips the circle that shows an arrow's reach.
pub view Tiles(reach_from: Point?, ...svg) {
  <svg width={width} height={height} role="presentation" ...>
    <pattern id="tiles" width="152" height="125" patternUnits="userSpaceOnUse">
      <path class="tile" d="M 0 0 h 76 v 125 h 76 v -62.5 h -152 z"/>
    </pattern>
    <rect class="floor" width={width} height={height}/>
    <rect fill="url(#tiles)" width={width} height={height}/>
    if reach_from is some(middle) {
      <g key={translate(middle)} transform={translate(middle)}>
        <circle class="reach" r={stretch}/>
      </g>
    }
  </svg>
}

// A box keeps this element when it's swept, so that it slides to the dustpan, and back on Undo.
view Placed(floor: Floor, memory: Memory, node: Node) {
  live spot = janitor.place_in_pan(node) else center(floor, node)

  <g class="placed" style.transform="translate({@spot.x}px, {@spot.y}px)">
    <g class="tumbler" class.in-pan={janitor.in_pan.has(node)}>
      if is_handle(node) or memory.boxes.has(node) {
        <Piece memory={memory} node={node}/>
      } else {
        <g class="swept" role="img" aria-label="Swept box {node}"><Shape node={node}/></g>
      }
    </g>
  </g>
}

view Piece(memory: Memory, node: Node) {
  live own = memory.arrows_from(node)

  // A box that was swept, or went with its level, never heard the pointer or the focus leave.
  task start_unlit { program.leave(node) }

  <Pressable
    class="piece"
    class.target={play.targets.has(node)}
    class.hinted={hand.hinted_box == node}
    class.aimed-at={dragging.box_under_tip == node}
    role="button"
    tabindex="0"
    aria-label={words.label(node)}
    aria-description={@own.map(words.statement).join(", ")}
    aria-pressed={hand.arrow?.owner == node}
    on.press={dragging.press(value, @own)}
    on.click={if dragging.accept_click() { play.touch(node) }}
    on.pointerenter={program.inspect(node)}
    on.pointerleave={program.leave(node)}
    on.focus={program.inspect(node)}
    on.blur={program.leave(node)}
    on.keydown.enter.prevent={if not event.repeat { play.touch(node) }}
    on.keydown.space.prevent={if not event.repeat { play.touch(node) }}
  >
    <Halo node={node}/>
    <Shape node={node}/>
  </Pressable>
}

// The keyboard reaches each arrow through its owner, so these are only for the pointer.
view Arrows(floor: Floor) {
  <clipPath id="lit-faces"><AllBut holes={play.targets.map(box => face(floor, box))}/></clipPath>
  for one in @drawn key words.statement(one.arrow) {
    (arrow, line) = (one.arrow, one.line)
    <TailHoles arrow={arrow}/>
    <Pressable
      class="pointer"
      class.traced={program.traced.has(arrow)}
      class.in-hand={hand.arrow == arrow}
      role="presentation"
      aria-hidden="true"
      data-arrow={words.name(arrow)}
      clip-path="url(#holes-{number_of(arrow)})"
      on.press={dragging.press(value, [arrow])}
      on.click={if dragging.accept_click() { play.pick_up(arrow) }}
    >
      <path class="grip" d={line.shaft()} clip-path="url(#between-pieces-{floor_picture.number})"/>
      <ArrowShape arrow={arrow} line={line} picture={floor_picture}/>
      <TailGrip arrow={arrow} tail={line.tail}/>
    </Pressable>
  }
}

// A tail takes its own clicks, except where it lies on a lit box, since those are aimed at the box.
view TailGrip(arrow: Arrow, tail: Point) {
  <Pressable
    role="presentation"
    on.press={
      value.stop_propagation()
      dragging.press(value, [arrow])
    }
    on.click={
      event.stop_propagation()
      if dragging.accept_click() { play.touch_tail(arrow) }
    }
  >
    <path class="tail-grip" d={tail_outline(arrow, tail)} clip-path="url(#lit-faces)"/>
  </Pressable>
}

view Loose(floor: Floor, arrow: Arrow, tip: Point) {
  tails = others(arrow).map(other => other.line.tail)

  <g class="loose" clip-path="url(#holes-{number_of(arrow)})">
    <ArrowShape
      arrow={arrow}
      line={loose_route(floor, arrow.owner, tip, tails)}
      picture={floor_picture}
    />
  </g>
}

// Cuts the other arrows' tails out of this one, so that it can't hide them or take their clicks.
view TailHoles(arrow: Arrow) {
  holes = others(arrow).map(other => tail_outline(other.arrow, other.line.tail))

  <clipPath id="holes-{number_of(arrow)}"><AllBut holes={holes}/></clipPath>
}

// An id in a url() can only be made from numbers.
fn number_of(arrow: Arrow) -> Int { Int(arrow.owner) * Field.all.size + Int(arrow.field) }

fn others(arrow: Arrow) -> List<Drawn> { @drawn.filter(other => other.arrow != arrow) }
