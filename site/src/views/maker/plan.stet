// The floor on which a level is laid out.
import ../../drawing/routes { center, route }
import ../../editing
import ../../making/layout { Place, least_gap }
import ../../rules/floor { height, width }
import ../../rules/footprint
import ../../words
import ../../workshop
import ../board { Tiles }
import ../gesture { Pressable }
import ../pieces { ArrowShape, BetweenPieces, Halo, Shape, floor_picture, translate }
import ./carrying

live floor = workshop.start.floor()
live strays = workshop.start.strays()

pub view Plan() {
  arrows = workshop.start.arrows

  <svg
    class="board"
    class.aiming={editing.pending is not none}
    viewBox="0 0 {width} {height}"
    role="group"
    aria-label="Boxes and arrows"
    on.pointermove={carrying.follow(event)}
    on.pointerup={carrying.release(event)}
    on.pointercancel={carrying.put_back()}
  >
    <Pressable
      role="presentation"
      on.press={carrying.press(value, none)}
      on.click={carrying.click_floor(event)}
    >
      <Tiles reach_from={editing.chosen.map(place => center(@floor, place.node))}/>
    </Pressable>
    for place in workshop.start.places key place.node { <Piece place={place}/> }
    <BetweenPieces
      floor={@floor}
      nodes={workshop.start.places.map(place => place.node)}
      picture={floor_picture}
    />
    <g class="drawn" aria-hidden="true">
      for arrow in arrows key words.name(arrow) {
        <ArrowShape arrow={arrow} line={route(@floor, arrow, arrows)} picture={floor_picture}/>
      }
      if carrying.landing is some(place) {
        <g class="carried" transform="translate({place.x} {place.y})">
          <circle class="elbow-room" r={least_gap}/>
          <Shape node={place.node}/>
        </g>
      }
    </g>
  </svg>
}

view Piece(place: Place) {
  live is_chosen = editing.chosen == place
  live is_stray = @strays.has(place.node)
  live facts = workshop.start.arrows.filter(arrow => arrow.owner == place.node).map(words.statement)
    + if @is_stray { ["no handle reaches it"] } else { [] }

  // The panel is many presses of Tab away, so choosing by a key goes straight there.
  fn press(event: KeyEvent) {
    if event.repeat { return }
    editing.touch(place.node)
    if @is_chosen { Window.focus("panel") }
  }

  <Pressable
    class="piece"
    class.target={editing.is_target(place.node)}
    class.chosen={@is_chosen}
    class.stray={@is_stray}
    transform={translate(center(@floor, place.node))}
    role="button"
    tabindex="0"
    aria-label={words.label(place.node)}
    aria-description={@facts.join(", ")}
    aria-pressed={@is_chosen}
    on.press={carrying.press(value, place)}
    on.click={carrying.click_piece(place.node)}
    on.keydown={carrying.nudge(event, place)}
    on.keydown.enter.prevent={press(event)}
    on.keydown.space.prevent={press(event)}
  >
    <Halo node={place.node}/>
    <Shape node={place.node}/>
    if @is_stray {
      size = footprint.of(place.node)
      <rect
        class="stray-mark"
        x={-size.half}
        y={-size.half}
        width={size.width()}
        height={size.height()}
        rx={size.corner}
      />
    }
  </Pressable>
}
