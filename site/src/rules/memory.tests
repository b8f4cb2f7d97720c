import ./notation { arrows }

fn survivors(text: Str) -> Text { Memory(arrows(text)).boxes.map(box => "{box}").join("") }

test "a chain survives as far as a handle reaches" {
  expect survivors("p>A>B C>D q>B") == "AB"
  expect survivors("p>A q>C>D") == "ACD"
  expect survivors("") == ""
}

test "a ring that only points to itself is swept, with whatever hangs from it" {
  expect survivors("p>A q>A B>C>D>B D:E") == "A"
  expect survivors("p>A q>C B>C>D>B D:E") == "ACDBE"
}

test "pointing at a held box doesn't save the box that points" {
  expect Memory(arrows("p>A q>A B>C>B C:A")).arrows == arrows("p>A q>A")
}

test "memories match in any order, but not with a different handle or field" {
  tree = Memory(arrows(`p>2/1 2\3 q>1`))
  expect tree.matches(Memory(arrows(`q>1 2\3 p>2/1`)))
  expect not tree.matches(Memory(arrows(`p>2/1 2\3 q>3`)))
  expect not tree.matches(Memory(arrows(`p>2/3 2\1 q>1`)))
}

test "the chain that marks a box is a shortest one" {
  expect reach.shortest_chains(arrows("p>A>B>C>D q>C")).get('D') == arrows("q>C>D")
}

type Pick = Int where 0 <= it < 8

test "the sweep agrees with a plain flood from the handles" (links: List<(Pick, Pick)>) {
  nodes = "pqABCDEF".chars.list()
  web = links.filter(((_, to)) => to >= 2)
  var is_wet = [true, true, false, false, false, false, false, false]
  for _ in nodes {
    for (from, to) in web { is_wet[to] = is_wet[to] or is_wet[from] }
  }

  drawn = web.map(((from, to)) => Arrow { owner: nodes[from], field: :next, target: nodes[to] })
  left = sweep(nodes[2..], drawn)
  for at in 2..8 { expect left.boxes.has(nodes[at]) == is_wet[at] }
  expect left.arrows.size == web.count(((from, _)) => is_wet[from])
}
