// What the maker has chosen while laying out, and what their clicks do.
import ./making/draft { Objection }
import ./making/layout { Edit, Place, names }
import ./rules/reach { Arrow, Field, Node }
import ./workshop

var chosen_node: Node? = none
var chosen_field: Field? = none
var chosen_name: Node? = none

// Why the latest edit was refused, if it was.
pub var refusal: Objection? = none

pub live chosen: Place? = workshop.start.places.first_where(place => place.node == @chosen_node)

// The arrow that's being drawn. It points at its owner until it's given a target.
pub live pending: Arrow? = match (@chosen, @chosen_field) {
  (some(place), some(field)) => Arrow { owner: place.node, field, target: place.node }
  else => none
}

pub live next_name: Node = @chosen_name else first_free_name()

fn first_free_name() -> Node {
  names.first_where(name => not workshop.start.boxes().has(name))
    else panic("there are more names than boxes")
}

pub fn is_target(target: Node) -> Bool {
  arrow = @pending else return false
  _ = workshop.start.after(:draw(Arrow { ..arrow, target })) catch _ { return false }
  true
}

pub fn choose(node: Node?) {
  @chosen_node = node
  @chosen_field = none
  @refusal = none
}

pub fn choose_field(field: Field) {
  @chosen_field = field
  @refusal = none
}

pub fn choose_name(name: Node) { @chosen_name = name }

// A click on a node ends the arrow that's being drawn, or else chooses the node or lets go of it.
pub fn touch(node: Node) {
  if @pending is some(arrow) {
    apply(:draw(Arrow { ..arrow, target: node }))
  } else {
    choose(if @chosen_node == node { none } else { node })
  }
}

pub action apply(change: Edit) {
  skip if running

  choose(@chosen_node)
  is_done = await workshop.grant(:change(change)) catch reason {
    @refusal = reason
    return
  }

  if not is_done { return }
  match change {
    :add(_) => @chosen_name = none
    :rename(_, name) => choose(name)
    :remove(_) | :draw(_) => choose(none)
    :move(_) | :erase(_) => {}
  }
}
