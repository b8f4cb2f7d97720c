// What it means for a box to be held, and the search that finds the boxes that are.
import json { Json }

// A handle or a box, which goes by the character that's printed on it.
pub type Node = Char

pub const handles: List<Node> = ['p', 'q']

pub fn is_handle(node: Node) -> Bool { node is 'p' | 'q' }

// Tells the arrows of one box apart. A handle's only arrow is its `next`.
pub type Field = next | prev | item | left | right
pub Field is Json

pub data Arrow { owner: Node, field: Field, target: Node }
pub Arrow is Json

// Whether both are the same field of the same owner, wherever they point.
pub fn Arrow.shares_tail(self, other: Arrow) -> Bool {
  @owner == other.owner and @field == other.field
}

// A chain starts at a handle, and each of its arrows starts where the one before it ended. A handle
// is reached by the chain of no arrows.
pub spec fn is_chain(arrows: [Arrow], chain: [Arrow], end: Node) -> Bool {
  last = chain.last() else return is_handle(end)
  arrows.has(last) and last.target == end and is_chain(arrows, chain[..chain.size - 1], last.owner)
}

pub spec fn is_reachable(arrows: [Arrow], node: Node) -> Bool {
  any chain: List<Arrow> { is_chain(arrows, chain, node) }
}

// The mark phase of the collector. A search sweeps up to a million times, so this keeps no chains.
pub fn held(arrows: [Arrow]) -> List<Node> {
  claim every node: Node { result.has(node) == is_reachable(arrows, node) }
  claim is_closed(arrows, result)
  claim never panics
  claim terminates

  var found = handles, done = 0
  while done < found.size {
    invariant found.size + unmarked(arrows, found) <= arrows.size + 2
    invariant every node in found { is_within(arrows, node, done) }
    invariant every arrow in arrows {
      if found[..done].has(arrow.owner) { found.has(arrow.target) }
    }

    decreases arrows.size + 2 - done

    owner = found[done]
    for at, arrow in arrows {
      invariant found.size + unmarked(arrows, found) <= arrows.size + 2
      invariant every tried in arrows[..at] {
        if tried.owner == owner { found.has(tried.target) }
      }

      if arrow.owner == owner and not found.has(arrow.target) {
        proof marking_makes_progress(arrows, found, found + [arrow.target], arrow)
        proof chain_grows(arrows, arrow, done)
        found.push(arrow.target)
      }
    }

    done += 1
  }

  proof marks_are_complete(arrows, found)
  found
}

// For each node that a handle reaches, a chain of arrows that leads to it.
pub type Chains = Map<Node, List<Arrow>>

// This spreads out from the handles one arrow at a time, so each chain that it finds is a shortest
// one.
pub fn shortest_chains(arrows: [Arrow]) -> Chains {
  claim every node: Node { result.has(node) == is_reachable(arrows, node) }
  claim every node, chain in result { is_chain(arrows, chain, node) }
  claim is_closed(arrows, result.keys())
  claim never panics
  claim terminates

  var chains = Chains()
  chains['p'] = []
  chains['q'] = []
  loop {
    invariant chains.has('p') and chains.has('q')

    // Each node comes with its own evidence, so nothing unreachable ever gets in.
    invariant every node, chain in chains { is_chain(arrows, chain, node) }
    decreases unmarked(arrows, chains.keys())

    frontier = arrows.filter(arrow => chains.has(arrow.owner) and not chains.has(arrow.target))
    if frontier.is_empty() {
      proof marks_are_complete(arrows, chains.keys())
      return chains
    }

    spec before = chains
    for at, arrow in frontier {
      invariant every node, _ in before { chains.has(node) }
      invariant at == 0 or chains.has(frontier[0].target)
      invariant every node, chain in chains { is_chain(arrows, chain, node) }

      if chains.has(arrow.target) { continue }
      var chain = chains.get(arrow.owner) else panic("the frontier's owners have chains")
      chain.push(arrow)
      chains[arrow.target] = chain
    }

    proof marking_makes_progress(arrows, before.keys(), chains.keys(), frontier[0])
  }
}

spec fn is_within(arrows: [Arrow], node: Node, length: Int) -> Bool {
  any chain: List<Arrow> { is_chain(arrows, chain, node) and chain.size <= length }
}

proof fn chain_grows(arrows: [Arrow], arrow: Arrow, length: Int) {
  require arrows.has(arrow) and is_within(arrows, arrow.owner, length) and length < Size.max_items()
  claim is_within(arrows, arrow.target, length + 1)

  prove every chain: List<Arrow> {
    if is_chain(arrows, chain, arrow.owner) and chain.size <= length {
      is_within(arrows, arrow.target, length + 1)
    }
  } by {
    prove is_chain(arrows, chain + [arrow], arrow.target)
  }
}

spec fn unmarked(arrows: [Arrow], marks: [Node]) -> Int {
  arrows.count(arrow => not marks.has(arrow.target))
}

proof fn marking_makes_progress(arrows: [Arrow], before: [Node], after: [Node], followed: Arrow) {
  require every node in before { after.has(node) }
  require after.has(followed.target) and not before.has(followed.target)
  claim unmarked(arrows, after) <= unmarked(arrows, before)
  claim if arrows.has(followed) { unmarked(arrows, after) < unmarked(arrows, before) }

  if arrows.size > 0 {
    marking_makes_progress(arrows[..arrows.size - 1], before, after, followed)
  }
}

// The handles are marked, and no arrow leads from a marked node to an unmarked one.
pub spec fn is_closed(arrows: [Arrow], marks: [Node]) -> Bool {
  marks.has('p') and marks.has('q') and every arrow in arrows {
    if marks.has(arrow.owner) { marks.has(arrow.target) }
  }
}

proof fn chain_stays_marked(arrows: [Arrow], marks: [Node], chain: [Arrow], end: Node) {
  require is_closed(arrows, marks)
  claim if is_chain(arrows, chain, end) { marks.has(end) }

  if chain.last() is some(last) {
    chain_stays_marked(arrows, marks, chain[..chain.size - 1], last.owner)
  }
}

proof fn marks_are_complete(arrows: [Arrow], marks: [Node]) {
  require is_closed(arrows, marks)
  claim every node: Node {
    if is_reachable(arrows, node) { marks.has(node) }
  }

  prove every node: Node {
    every chain: List<Arrow> {
      if is_chain(arrows, chain, node) { marks.has(node) }
    }
  } by {
    chain_stays_marked(arrows, marks, chain, node)
  }
}

// Removing the arrows of unreachable boxes breaks no chain, so one sweep is always enough.
pub proof fn sweeping_keeps_chains(arrows: [Arrow], kept: [Arrow]) {
  require every arrow in arrows {
    if is_reachable(arrows, arrow.owner) { kept.has(arrow) }
  }

  claim every node: Node {
    if is_reachable(arrows, node) { is_reachable(kept, node) }
  }

  prove every node: Node {
    every chain: List<Arrow> {
      if is_chain(arrows, chain, node) { is_chain(kept, chain, node) }
    }
  } by {
    chain_is_kept(arrows, kept, chain, node)
  }
}

proof fn chain_is_kept(arrows: [Arrow], kept: [Arrow], chain: [Arrow], end: Node) {
  require every arrow in arrows {
    if is_reachable(arrows, arrow.owner) { kept.has(arrow) }
  }

  claim if is_chain(arrows, chain, end) { is_chain(kept, chain, end) }

  if chain.last() is some(last) {
    chain_is_kept(arrows, kept, chain[..chain.size - 1], last.owner)
  }
}
