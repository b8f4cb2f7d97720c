import ./notation { arrows }

// Reads the text as a level's start, and again as its goal.
fn read_level(text: Str) -> Puzzle {
  (start, goal) = each((text, "p>A q>A"), ("p>A q>A", text))
  Puzzle(Floor([]), arrows(start), arrows(goal))
}

fn flaw_in(text: Str) -> Flaw? {
  _ = read_level(text) catch flaw { return flaw }
  none
}

test "a level is refused if no handle reaches part of it" {
  expect flaw_in("p>C>O O>T q>C") is none
  expect flaw_in("p>C>O 0>T q>C") == :unreachable(arrows("0>T")[0])
  expect flaw_in("p>A q>A B>C>B") == :unreachable(arrows("B>C")[0])
}

test "a level is refused unless each handle and field has one arrow, to another box" {
  expect flaw_in("p>A>B A~B q>A") is none
  expect flaw_in("p>A>B A>C q>A") == :second_in_field(arrows("A>C")[0])
  expect flaw_in("p>A>B q>A>B") == :second_in_field(arrows("A>B")[0])
  expect flaw_in("p>A>A q>A") == :points_at_itself(arrows("A>A")[0])
  expect flaw_in("p>A>q>A") == :points_at_handle(arrows("A>q")[0])
  expect flaw_in("p>A q>A q~A") == :field_of_handle(arrows("q~A")[0])
  expect flaw_in("p>A") == :empty_handle('q') and flaw_in("q>A") == :empty_handle('p')
}
