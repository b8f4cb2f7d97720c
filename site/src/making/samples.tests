// Layouts that the tests of made levels share.
import ../rules/notation
import ./layout { Layout, Place }

pub const small_places = "p@100,150 q@250,420 A@250,250 B@430,150 C@430,350"
pub const small_arrows = "p>A>B>C q>A"

pub fn places(text: Str) -> List<Place> {
  notation.places(text).map(((node, x, y)) => Place { node, x, y })
}

pub fn laid_out(spots: Str, start: Str) -> Layout { Layout(places(spots), notation.arrows(start)) }

pub fn small_board() -> Layout { laid_out(small_places, small_arrows) }
