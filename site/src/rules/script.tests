import ./notation { arrows }

fn written(before: Str, move: Str) -> Text {
  assignment(Turn { before: Memory(arrows(before)), move: arrows(move)[0], swept: [] })
}

test "each side of an assignment starts from the nearer handle, as things stood before the move" {
  expect written("p>A>B>C>D q>C", "q>B") == "q = p.next"
  expect written("p>A>B>C>D q>C", "D>A") == "q.next.next = p"
  expect written(`p>4/2/1 2\3 4\5 q>5`, "4/3") == "p.left = p.left.right"
}
