// Layouts and designs that the tests of made levels share.
import ../rules/notation
import ./design { Design }
import ./draft { Draft }
import ./layout { Layout, Place }

pub const small_places = "p@100,150 q@250,420 A@250,250 B@430,150 C@430,350"
pub const small_arrows = "p>A>B>C q>A"

pub fn places(text: Str) -> List<Place> {
  notation.places(text).map(((node, x, y)) => Place { node, x, y })
}

pub fn laid_out(spots: Str, start: Str) -> Layout { Layout(places(spots), notation.arrows(start)) }

pub fn small_board() -> Layout { laid_out(small_places, small_arrows) }

pub fn small_draft(moves: Str, solution: Str) -> Draft {
  Draft { start: small_board(), moves: notation.arrows(moves), solution: notation.arrows(solution) }
}

pub fn designed(spots: Str, start: Str, moves: Str, title: Str = "Homework") -> Design {
  Design {
    title,
    brief: "",
    places: places(spots),
    arrows: notation.arrows(start),
    solution: notation.arrows(moves),
  }
}

pub fn small_design(moves: Str, title: Str = "Homework") -> Design {
  designed(small_places, small_arrows, moves, title)
}

// Light pruning, with two more arrows.
pub fn roomy_tree() -> Design {
  designed(
    "p@190,50 q@570,50 5@380,100 2@200,200 8@560,200 1@80,340 4@305,305 3@205,425 6@455,305 7@555,425 9@680,340",
    `p>5/2/1 2\4/3 q>5\8\9 8/6\7 3~4 7~6`,
    `2/3 5/4 5\6`,
  )
}

// The slowest level that a search for one could find. It has nearly 25,000 positions, with over 30
// moves from each, and its goal is the farthest of them.
pub fn slowest() -> Design {
  designed(
    "p@132,80 q@640,432 A@296,43 B@522,79 C@675,109 D@602,289 E@413,268 F@266,278 G@113,230 H@98,384 I@259,421 J@440,428",
    "p>A>F>G>F A~B>C>D>E>F G~H>I>F q>J>E",
    "A>B A~F D>C E>J G>H G~F I>E q>D B>A C>B p>G F>A B>E I>H J>I H>F",
  )
}

// Four arrows join two boxes by a wall, so the innermost lane runs through C.
pub fn crossed() -> Design {
  designed(
    "p@70,100 q@380,300 A@260,40 B@500,40 C@380,120 D@200,200",
    "p>D>A>B>A q>C>B A~B~A",
    "C>D",
  )
}

// So it does in this doubly linked ring, but only while the goal's two arrows are chalked.
pub fn crossed_ring() -> Design {
  designed("p@70,100 q@380,300 A@260,40 B@500,40 C@380,120", "p>A>B>C>A q>C A~C~B~A", "B>A A~B")
}

// Its words have characters that mean something in an address, or in HTML.
pub fn hurry_up() -> Design {
  Design {
    ..small_design("q>C A>C q>A", title: "Hurry Up & Run <b>#1</b> 100%"),
    brief: "Drop B + keep C. ★ Café?",
  }
}
