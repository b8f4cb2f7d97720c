// Why the maker's moves are accepted again, and sweep the same boxes. Trading two names turns each
// chain into a chain, and so each position into the same position, one move at a time.
part of keeping

spec fn Trade.spares_handles(self) -> Bool {
  @one == @other or not (is_handle(@one) or is_handle(@other))
}

proof fn chain_is_traded(before: [Arrow], after: [Arrow], chain: [Arrow], end: Node, trade: Trade) {
  require trade.spares_handles() and are_same_arrows(before, after, trade)
  claim if is_chain(before, chain, end) {
    is_chain(after, chain.map(arrow => trade.arrow(arrow)), trade.node(end))
  }

  if chain.last() is some(last) {
    chain_is_traded(before, after, chain[..chain.size - 1], last.owner, trade)
  }
}

proof fn held_stays_held(before: [Arrow], after: [Arrow], trade: Trade) {
  require trade.spares_handles() and are_same_arrows(before, after, trade)
  claim every node: Node {
    if is_reachable(before, node) { is_reachable(after, trade.node(node)) }
  }

  prove every node: Node {
    every chain: List<Arrow> {
      if is_chain(before, chain, node) { is_reachable(after, trade.node(node)) }
    }
  } by {
    chain_is_traded(before, after, chain, node, trade)
  }
}

proof fn same_boxes_are_held(before: [Arrow], after: [Arrow], trade: Trade) {
  require trade.spares_handles() and are_same_arrows(before, after, trade)
  claim every node: Node {
    is_reachable(after, trade.node(node)) == is_reachable(before, node)
  }

  // A trade undoes itself, so the same lemma serves both ways.
  held_stays_held(before, after, trade)
  held_stays_held(after, before, trade)
}

proof fn move_has_same_outcome(
  before: Memory,
  after: Memory,
  move: Arrow,
  next_before: Memory,
  next_after: Memory,
  trade: Trade,
) {
  require trade.spares_handles() and is_same_position(before, after, trade)
  require is_outcome(before, move, next_before) and is_outcome(after, trade.arrow(move), next_after)
  claim is_same_position(next_before, next_after, trade)

  same_boxes_are_held(rewired(before, move), rewired(after, trade.arrow(move)), trade)
}

// The second game is a replay of `saved`, which has the first one's moves.
proof fn games_agree(before: Game, after: Game, saved: [Arrow], count: Int, trade: Trade) {
  require trade.spares_handles() and 0 <= count <= before.turns.size
  require is_same_position(before.start, after.start, trade)
  require is_replay(after, saved) and saved.size >= before.turns.size
  require every at, turn in before.turns {
    saved[at] == trade.arrow(turn.move)
      and after.floor.are_neighbors(saved[at].owner, saved[at].target)
  }

  decreases count
  claim count <= after.turns.size
  claim every at in 0..=count {
    is_same_position(before.position(at), after.position(at), trade)
  }

  turns_follow(before)
  turns_follow(after)
  if count > 0 {
    last = count - 1
    games_agree(before, after, saved, last, trade)
    move_stays_allowed(
      before.floor,
      after.floor,
      before.position(last),
      after.position(last),
      before.turns[last].move,
      trade,
    )
    move_has_same_outcome(
      before.position(last),
      after.position(last),
      before.turns[last].move,
      before.position(count),
      after.position(count),
      trade,
    )
  }
}

proof fn move_stays_allowed(
  old_floor: Floor,
  floor: Floor,
  before: Memory,
  after: Memory,
  move: Arrow,
  trade: Trade,
) {
  require is_same_position(before, after, trade) and is_allowed(old_floor, before, move)
  require floor.are_neighbors(trade.node(move.owner), trade.node(move.target))
  claim is_allowed(floor, after, trade.arrow(move))
}

// Every move that reached is still there, under the traded names, and still reaches.
spec fn are_carried(
  before: [Arrow],
  after: [Arrow],
  old_floor: Floor,
  floor: Floor,
  trade: Trade,
) -> Bool {
  after.size == before.size and every at, move in before {
    if old_floor.are_neighbors(move.owner, move.target) {
      after[at] == trade.arrow(move) and floor.are_neighbors(after[at].owner, after[at].target)
    }
  }
}

spec fn is_same_layout(before: Layout, after: Layout, trade: Trade) -> Bool {
  trade.spares_handles()
    and are_same_arrows(before.arrows, after.arrows, trade)
    and after.places.size == before.places.size
    and every at, place in before.places { after.places[at].node == trade.node(place.node) }
}

spec fn is_renamed(before: Layout, after: Layout, box: Node, name: Node) -> Bool {
  layout.are_renamed(before.arrows, after.arrows, box, name)
    and after.places.size == before.places.size
    and every at, place in before.places {
      after.places[at] == if place.node == box { Place { ..place, node: name } } else { place }
    }
}

proof fn renaming_is_a_trade(before: Layout, after: Layout, box: Node, name: Node) {
  require is_renamed(before, after, box, name) and after != before
  claim every place in before.places { place.node != name }
  claim is_same_layout(before, after, Trade { one: box, other: name })
}

proof fn renaming_carries_moves(
  before: Layout,
  after: Layout,
  old_floor: Floor,
  floor: Floor,
  moves: [Arrow],
  kept: [Arrow],
  box: Node,
  name: Node,
) {
  require is_renamed(before, after, box, name) and layout.are_renamed(moves, kept, box, name)
  require layout.has_just(old_floor, before.places) and layout.has_just(floor, after.places)
  require every place in before.places { place.node != name }
  claim are_carried(moves, kept, old_floor, floor, Trade { one: box, other: name })
}

proof fn starts_agree(before: Memory, after: Memory, trade: Trade) {
  require before.is_well_formed() and after.is_well_formed() and trade.spares_handles()
  require are_same_arrows(before.arrows, after.arrows, trade)
  claim is_same_position(before, after, trade)

  boxes_are_pointed_at(before)
  boxes_are_pointed_at(after)
  prove every arrow in before.arrows { after.arrows.has(trade.arrow(arrow)) }
  prove every arrow in after.arrows { before.arrows.has(trade.arrow(arrow)) }
}

proof fn boxes_are_pointed_at(position: Memory) {
  require position.is_well_formed()
  claim every box in position.boxes {
    any arrow in position.arrows { arrow.target == box }
  }
}
