// A short way to write arrows, for levels and tests. `p>A>B` says that p points at A, and that A's
// next is B. Spaces separate such runs.
import ./reach { Arrow, Field }

table field_of(sign: Char) -> Field? {
  '>'  => :next
  '~'  => :prev
  ':'  => :item
  '/'  => :left
  '\\' => :right
  else => none
}

pub fn arrows(text: Str) -> List<Arrow> {
  var found = List<Arrow>()
  for run in text.split(' ') {
    chars = run.chars.list()
    for at in 1..chars.size by 2 {
      field = field_of(chars[at]) else panic("a sign stands between each two nodes")
      found.push(Arrow { owner: chars[at - 1], field, target: chars[at + 1] })
    }
  }

  found
}

expect arrows(`p>4/× 4\5`) == [
  Arrow { owner: 'p', field: :next, target: '4' },
  Arrow { owner: '4', field: :left, target: '×' },
  Arrow { owner: '4', field: :right, target: '5' },
]
