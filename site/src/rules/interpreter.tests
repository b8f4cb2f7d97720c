// Runs the moves' code as Python would, from its text alone, so that tests can see what it does.
import ./model { Position }
import ./reach { Arrow }

// The position that a program leaves. Each line that lets go of boxes has to be followed by a
// comment that names just those.
pub fn run(start: Position, lines: [Text]) -> Position {
  var position = copy start, at = 0
  while lines.get(at) is some(line) {
    (left, some(right)) = line.cut_text(" = ") else panic("a line isn't an assignment")
    next = model.after_move(position, Arrow {
      ..look_up(position, left),
      target: look_up(position, right).target,
    })

    gone = model.boxes_in(position).keys().filter(box => not model.boxes_in(next).has(box))
    at += 1
    if not gone.is_empty() {
      named = lines[at].strip_prefix("# swept: ") else panic("a sweep has no comment")
      expect named.replace(" ", "").chars.list().sorted() == gone.sorted()
      at += 1
    }

    position = next
  }

  position
}

// The arrow that an expression such as `p.next.left` names.
pub fn look_up(position: Position, expression: Str) -> Arrow {
  match expression.cut_last('.') {
    (object, some(field)) => {
      box = look_up(position, object).target
      position.first_where(arrow => arrow.owner == box and arrow.field.name == field)
        else panic("a box has no such field")
    }
    (_, none) => {
      expect expression == "p" or expression == "q"
      position.first_where(arrow => "{arrow.owner}" == expression) else panic("a handle is empty")
    }
  }
}
