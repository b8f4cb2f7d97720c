// A short way to write arrows, for levels and tests. `p>A>B` says that p points at A, and that A's
// next is B. Spaces separate such runs.
import ./reach { Arrow, Field, Node }

table field_of(sign: Char) -> Field? {
  '>'  => :next
  '~'  => :prev
  ':'  => :item
  '/'  => :left
  '\\' => :right
  else => none
}

pub fn arrows(text: Str) -> List<Arrow> {
  text.split(' ').list().flat_map(word => run(word) else panic("a run looks like p>A>B"))
}

// A node by itself is refused, since it would make no arrow and vanish.
fn run(word: Str) -> List<Arrow>? {
  chars = word.chars.list()
  if chars.size == 1 { return none }
  var found = List<Arrow>()
  for at in 1..chars.size by 2 {
    (field, target) = (try field_of(chars[at]), try chars.get(at + 1))
    found.push(Arrow { owner: chars[at - 1], field, target })
  }

  found
}

expect ["A", "AB", "A>", "A>BC", "A-B"].all(word => run(word) is none)

expect arrows(`p>4/× 4\5`) == [
  Arrow { owner: 'p', field: :next, target: '4' },
  Arrow { owner: '4', field: :left, target: '×' },
  Arrow { owner: '4', field: :right, target: '5' },
]

// Reads where the nodes stand, as in `p@80,150 A@220,250`.
pub fn places(text: Str) -> List<(Node, Int, Int)> {
  text.split(' ').list().map(word => place(word) else panic("a place looks like A@220,250"))
}

fn place(word: Str) -> (Node, Int, Int)? {
  (name, some(spot)) = word.cut('@') else return none
  (x, some(y)) = spot.cut(',') else return none
  (try name.chars.list().first(), try x.to_int(), try y.to_int())
}

expect places("p@80,150 ★@220,5") == [('p', 80, 150), ('★', 220, 5)]
