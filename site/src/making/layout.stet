// A start as its maker lays it out. Nothing is swept here, so it may have boxes that nobody holds.
import ../rules/floor { Floor, height, stretch, width }
import ../rules/footprint { side_depth }
import ../rules/reach { Arrow, Node, handles, is_handle, is_reachable }

pub const most_boxes = 10
pub const least_gap = 140
pub const names: List<Node> = "ABCDEFGHIJKLMNOPQRSTUVWXYZ0123456789!★".chars.list()

pub data Place { node: Node, x: Int, y: Int }

pub type Layout { pub readonly places: List<Place>, pub readonly arrows: List<Arrow> }
  claim are_well_placed(@places) and are_well_drawn(@places, @arrows)

pub data Unchecked { places: List<Place>, arrows: List<Arrow> }

// A saved layout may have been written by hand, so it's checked as it's read.
pub Layout is StandIn {
  fn stand_in(self) -> Unchecked { Unchecked { places: @places, arrows: @arrows } }

  fn from_stand_in(take found: Unchecked) -> Layout? {
    Layout(found.places, found.arrows) catch _ { return none }
  }
}

pub spec fn keeps_the_rules(places: [Place], arrows: [Arrow]) -> Bool {
  are_well_placed(places) and are_well_drawn(places, arrows)
}

// The rules have their own numbers, and share no code with the checks, so that a slip is noticed.
spec fn are_well_placed(places: [Place]) -> Bool {
  places.count(place => not is_handle(place.node)) <= 10
    and (any place in places { place.node == 'p' })
    and (any place in places { place.node == 'q' })
    and (every place in places {
      if is_handle(place.node) {
        27 <= place.x <= 733 and 27 <= place.y <= 469
      } else {
        place.node is 'A'..='Z' | '0'..='9' | '!' | '★'
          and 31 <= place.x <= 729
          and 31 <= place.y <= 465
      }
    })
    and every later in 0..places.size {
      every earlier in 0..later {
        places[earlier].node != places[later].node
          and gap_squared(places[earlier], places[later]) >= 140 * 140
      }
    }
}

spec fn are_well_drawn(places: [Place], arrows: [Arrow]) -> Bool {
  arrows.all_distinct(arrow => (arrow.owner, arrow.field)) and every arrow in arrows {
    arrows.count(other => other.owner == arrow.owner) <= 2 and is_drawable(places, arrow)
  }
}

spec fn is_drawable(places: [Place], arrow: Arrow) -> Bool {
  (arrow.field == :next or not is_handle(arrow.owner))
    and arrow.target != arrow.owner
    and not is_handle(arrow.target)
    and places.first_where(place => place.node == arrow.owner) is some(from)
    and places.first_where(place => place.node == arrow.target) is some(to)
    and gap_squared(from, to) <= 240 * 240
}

spec fn gap_squared(a: Place, b: Place) -> Int {
  (a.x - b.x) * (a.x - b.x) + (a.y - b.y) * (a.y - b.y)
}

// Why a layout, or an edit to one, is refused.
pub type Refusal =
  | too_many_boxes
  | not_placed(Node)
  | bad_name(Node)
  | name_taken(Node)
  | off_the_floor(Node)
  | too_close(Node, Node)
  | third_arrow(Node)
  | field_taken(Arrow)
  | field_of_handle(Arrow)
  | points_at_itself(Arrow)
  | points_at_handle(Arrow)
  | too_far(Arrow)

pub fn Layout.new(places: [Place], arrows: [Arrow]) -> Layout {
  claim succeeds == (are_well_placed(places) and are_well_drawn(places, arrows))
  claim if succeeds { result.places == places and result.arrows == arrows }

  check_places(places)
  check_arrows(places, arrows)
  Layout { places, arrows }
}

fn check_places(places: [Place]) {
  claim succeeds == are_well_placed(places)

  if places.count(place => not is_handle(place.node)) > most_boxes { fail Refusal.too_many_boxes }
  for handle in handles { _ = find(places, handle) }
  for at, place in places {
    node = place.node
    if not is_handle(node) and node is not 'A'..='Z' | '0'..='9' | '!' | '★' {
      fail Refusal.bad_name(node)
    }

    if places[..at].any(earlier => earlier.node == node) { fail Refusal.name_taken(node) }
    if not is_on_floor(place) { fail Refusal.off_the_floor(node) }
    if places[..at].first_where(earlier => earlier.distance_squared(place) < least_gap * least_gap)
        is some(other) {
      fail Refusal.too_close(other.node, node)
    }
  }
}

fn is_on_floor(place: Place) -> Bool {
  half = footprint.of(place.node).half
  half <= place.x <= width - half and half <= place.y <= height - half - side_depth
}

fn check_arrows(places: [Place], arrows: [Arrow]) {
  claim succeeds == are_well_drawn(places, arrows)

  for at, arrow in arrows {
    check_arrow(places, arrow)
    if arrows.count(other => other.owner == arrow.owner) > 2 {
      fail Refusal.third_arrow(arrow.owner)
    }

    if arrows[..at].any(earlier => earlier.shares_tail(arrow)) { fail Refusal.field_taken(arrow) }
  }
}

fn check_arrow(places: [Place], arrow: Arrow) {
  claim succeeds == is_drawable(places, arrow)

  if is_handle(arrow.owner) and arrow.field != :next { fail Refusal.field_of_handle(arrow) }
  if arrow.target == arrow.owner { fail Refusal.points_at_itself(arrow) }
  if is_handle(arrow.target) { fail Refusal.points_at_handle(arrow) }
  if find(places, arrow.owner).distance_squared(find(places, arrow.target)) > stretch * stretch {
    fail Refusal.too_far(arrow)
  }
}

fn find(places: [Place], node: Node) -> Place {
  places.first_where(place => place.node == node) else fail Refusal.not_placed(node)
}

fn Place.distance_squared(self, other: Place) -> Int {
  (across, down) = (@x - other.x, @y - other.y)
  across * across + down * down
}

pub type Edit =
  | add(Place)
  | move(Place)
  | rename(box: Node, name: Node)
  | remove(Node)
  | draw(Arrow)
  | erase(Arrow)

// The layout that an edit makes. It fails if that would break a rule.
pub fn Layout.after(self, change: Edit) -> Layout {
  claim if succeeds and change is :remove(box) {
    result.places == @places.filter(place => place.node != box) and every arrow: Arrow {
      result.arrows.has(arrow)
        == (@arrows.has(arrow) and arrow.owner != box and arrow.target != box)
    }
  }

  claim if succeeds and change is :move(moved) {
    result.arrows == @arrows and result.places.size == @places.size and every at, place in @places {
      result.places[at] == if place.node == moved.node { moved } else { place }
    }
  }

  claim if succeeds and change is :rename(box, name) {
    are_renamed(@arrows, result.arrows, box, name)
      and result.places.size == @places.size
      and every at, place in @places {
        result.places[at] == if place.node == box { Place { ..place, node: name } } else { place }
      }
  }

  // Nothing is swept, whatever is let go of.
  claim if succeeds and change is not :remove(_) { result.places.size >= @places.size }

  match change {
    :add(added) => Layout(copy @places + [added], @arrows)
    :move(moved) =>
      Layout(@places.map(place => if place.node == moved.node { moved } else { place }), @arrows)
    :rename(box, name) => Layout(
      @places.map(place => Place { ..place, node: renamed(place.node, box, name) }),
      renamed_arrows(@arrows, box, name),
    )
    :remove(box) => Layout(
      @places.filter(place => place.node != box),
      @arrows.filter(arrow => arrow.owner != box and arrow.target != box),
    )
    // The code listing prefers the handle whose arrow comes first, and that should be p.
    :draw(arrow) => Layout(@places, (copy @arrows + [arrow]).sorted_by(other => other.owner != 'p'))
    :erase(arrow) => Layout(@places, @arrows.filter(other => other != arrow))
  }
}

// The same arrows in the same order, but for one box's name. This shares no code with `renamed`.
pub spec fn are_renamed(before: [Arrow], after: [Arrow], box: Node, name: Node) -> Bool {
  after.size == before.size and every at, arrow in before {
    after[at].field == arrow.field
      and after[at].owner == (if arrow.owner == box { name } else { arrow.owner })
      and after[at].target == (if arrow.target == box { name } else { arrow.target })
  }
}

pub fn renamed_arrows(arrows: [Arrow], box: Node, name: Node) -> List<Arrow> {
  arrows.map(arrow => Arrow {
    ..arrow,
    owner: renamed(arrow.owner, box, name),
    target: renamed(arrow.target, box, name),
  })
}

fn renamed(node: Node, box: Node, name: Node) -> Node {
  if node == box { name } else { node }
}

pub fn Layout.floor(self) -> Floor {
  claim has_just(result, @places)

  Floor(@places.map(place => (place.node, place.x, place.y)))
}

pub spec fn has_just(floor: Floor, places: [Place]) -> Bool {
  (every place in places {
    floor.spots.get(place.node) is some(spot) and spot.x == place.x and spot.y == place.y
  })
    and every node, _ in floor.spots {
      any place in places { place.node == node }
    }
}

pub fn Layout.boxes(self) -> List<Node> {
  @places.map(place => place.node).filter(node => not is_handle(node))
}

// The boxes that no handle reaches.
pub fn Layout.strays(self) -> List<Node> {
  claim every box: Node {
    result.has(box) == (@boxes().has(box) and not is_reachable(@arrows, box))
  }

  held = reach.held(@arrows)
  @boxes().filter(box => not held.has(box))
}

pub fn Layout.empty_handles(self) -> List<Node> {
  handles.filter(handle => not @arrows.any(arrow => arrow.owner == handle))
}

// Whether its maker can go on to set the goal.
pub fn Layout.is_ready(self) -> Bool {
  claim result
    == ((every place in @places { is_handle(place.node) or is_reachable(@arrows, place.node) })
      and (any arrow in @arrows { arrow.owner == 'p' })
      and (any arrow in @arrows { arrow.owner == 'q' }))

  @strays().is_empty() and @empty_handles().is_empty()
}
