// What can be asked of a game. A player's and a maker's each obey in their own way.
import ./rules/reach { Arrow }

pub type Order = move(Arrow) | undo | start_over | hint
