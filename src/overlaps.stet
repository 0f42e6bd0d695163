// Lets a search pass over the edges that many nodes have in common. If each of n blocks branches to
// all n, the first that a search leaves finds them all, and the other n * n edges find nothing.
part of search

// A node is wide if it has more edges than this, and common if more edges of wide nodes lead to it.
const many_edges = 64

// The number of common nodes that one word of a BitSet stands for.
const bits_per_word = 64

// A wide node's targets. The common ones are given by their positions in `Overlaps.common`.
data Targets { common: BitSet, others: List<Size> }

// Finding a graph's overlaps takes about as long as this many searches of it.
const searches_to_repay = 4

pub type Overlaps {
  pub readonly graph: ProofOnly<Graph>,
  common: List<Size> = [],
  wide: Map<Size, Targets> = Map(),
}
  claim every from, targets in @wide { are_targets_of(@graph, from, targets, @common) }

// `search_count` is about how many times the graph will be searched.
pub fn Overlaps.of(graph: Graph, search_count: Size) -> Overlaps {
  claim result.graph == graph

  if search_count <= searches_to_repay
      or graph.successors.all(targets => targets.size <= many_edges) {
    return Overlaps { graph: proof_only(graph) }
  }

  var counts = List.filled(graph.successors.size, 0)
  for targets in graph.successors {
    if targets.size <= many_edges { continue }
    for node in targets { counts[node] += 1 }
  }

  var common = List<Size>(), positions = List<Size?>()
  for node, count in counts {
    positions.push(if count > many_edges { common.size } else { none })
    if count > many_edges { common.push(node) }
  }

  // A set costs more than it saves unless it stands for many edges, and more than it has words.
  least = max(many_edges, common.size / bits_per_word)
  var wide = Map<Size, Targets>()
  for from, targets in graph.successors {
    if targets.size <= least { continue }
    parts = split(graph, from, positions, common)
    if targets.size - parts.others.size > least { wide[from] = parts }
  }

  Overlaps { graph: proof_only(graph), common, wide }
}

fn split(graph: Graph, from: Size, positions: [Size?], common: [Size]) -> Targets {
  proved require graph.has_node(from) and are_positions_in(common, positions)
  claim are_targets_of(graph, from, result, common)

  var targets = Targets { common: BitSet.new(), others: [] }
  for node in graph.successors[from] {
    if positions[node] is some(position) {
      targets.common.add(position)
    } else {
      targets.others.push(node)
    }
  }

  targets
}

// A wide node's other targets, if its common ones have all been tried. Otherwise the search has to
// go through every target, so they count as tried from now on.
fn Overlaps.targets_left(self, node: Size, edit tried: BitSet) -> [Size]? {
  from self
  claim if result is some(others) {
    (every target in others { @graph.has_edge(node, target) })
      and every target in @graph.successors[node] {
        others.has(target) or is_among(target, old tried, @common)
      }
  }

  claim every position, target in @common {
    if tried.has(position) { (old tried).has(position) or @graph.has_edge(node, target) }
  }

  targets = try @wide.get(node)
  if tried.has_all(targets.common) { return targets.others }
  tried.add_all(targets.common)
  none
}

spec fn are_targets_of(graph: Graph, from: Int, targets: Targets, common: [Size]) -> Bool {
  graph.has_node(from)
    and every node in targets.others { graph.has_edge(from, node) }
    and every position, node in common {
      if targets.common.has(position) { graph.has_edge(from, node) }
    }
    and every node in graph.successors[from] {
      targets.others.has(node) or is_among(node, targets.common, common)
    }
}

spec fn is_among(node: Int, positions: BitSet, common: [Size]) -> Bool {
  any position, each in common { each == node and positions.has(position) }
}

spec fn are_positions_in(common: [Size], positions: [Size?]) -> Bool {
  every node, position in positions {
    if position is some(at) { at < common.size and common[at] == node }
  }
}
