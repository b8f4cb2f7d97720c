import ../rules/notation { arrows }
import ./samples { laid_out, places, small_board }

fn add(text: Str) -> Edit { :add(places(text)[0]) }
fn move(text: Str) -> Edit { :move(places(text)[0]) }
fn draw(text: Str) -> Edit { :draw(arrows(text)[0]) }

fn edited(changes: [Edit]) -> Layout {
  var made = small_board()
  for change in changes { made = made.after(change) }
  made
}

fn refusal_of(change: Edit) -> Refusal? {
  _ = edited([draw("B~A")]).after(change) catch refusal { return refusal }
  none
}

test "an edit that would break a rule is refused, with the reason" {
  expect refusal_of(draw("B:A")) == :third_arrow('B')
  expect refusal_of(draw("A>C")) == :field_taken(arrows("A>C")[0])
  expect refusal_of(draw("q>C")) == :field_taken(arrows("q>C")[0])
  expect refusal_of(draw("q~C")) == :field_of_handle(arrows("q~C")[0])
  expect refusal_of(draw("C>C")) == :points_at_itself(arrows("C>C")[0])
  expect refusal_of(draw("C>q")) == :points_at_handle(arrows("C>q")[0])
  expect refusal_of(draw("C>Z")) == :not_placed('Z')
  expect refusal_of(add("A@620,150")) == :name_taken('A')
  expect refusal_of(:rename('B', 'A')) == :name_taken('A')
  expect refusal_of(:rename('B', 'b')) == :bad_name('b')
  expect refusal_of(:remove('q')) == :not_placed('q')
  expect refusal_of(add("D@530,150")) == :too_close('B', 'D')
  expect refusal_of(move("C@680,350")) == :too_far(arrows("B>C")[0])
}

test "each limit can be met exactly, and not passed" {
  (allowed, refused) = each(
    (add("D@570,150"), add("D@569,150")),
    (move("C@430,390"), move("C@430,391")),
    (add("D@729,31"), add("D@730,31")),
    (add("D@729,31"), add("D@729,30")),
    (add("D@31,465"), add("D@30,465")),
    (add("D@31,465"), add("D@31,466")),
    (move("p@27,250"), move("p@26,250")),
    (move("q@250,469"), move("q@250,470")),
  )
  expect refusal_of(allowed) is none and refusal_of(refused) is not none
}

test "a place that's absurdly far away is just off the floor" {
  expect refusal_of(:move(Place { node: each('p', 'C'), x: Int.max_value(), y: Int.min_value() }))
    is some(:off_the_floor(_))
}

test "each name on offer can be given, and the box's arrows follow it" {
  name = each(names.filter(other => other is not 'A' | 'C'))
  expect names.size == 38 and edited([:rename('B', name)]).arrows == arrows("p>A>{name}>C q>A")
}

test "a ring that nobody holds stays, and a removed box takes its arrows with it" {
  ring = edited([add("X@620,150"), add("Y@620,350"), draw("X>Y"), draw("Y>X")])
  expect ring.strays() == ['X', 'Y'] and ring.after(draw("B:X")).strays().is_empty()
  left = ring.after(draw("B:X")).after(:remove('X'))
  expect left.arrows == small_board().arrows and left.strays() == ['Y']
}

test "p's arrow comes first, whenever it's drawn" {
  erased = edited([:erase(arrows("p>A")[0])])
  expect erased.empty_handles() == ['p'] and erased.after(draw("p>A")) == small_board()
}
