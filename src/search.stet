// Directed graphs, and the breadth-first search that answers each of the checker's questions.
import bitset { BitSet }

part overlaps, routes

// The nodes are numbered from 0.
pub data Graph { successors: List<List<Size>> }
  where every targets in successors {
    every target in targets { target < successors.size }
  }

pub spec fn Graph.has_node(self, node: Int) -> Bool { 0 <= node < @successors.size }

pub spec fn Graph.has_edge(self, from: Int, to: Int) -> Bool {
  @has_node(from) and any target in @successors[from] { target == to }
}

// A path has at least one node, and may visit a node many times.
pub spec fn Graph.has_path(self, path: [Int]) -> Bool {
  path.size > 0
    and every node in path { @has_node(node) }
    and every i in 1..path.size { @has_edge(path[i - 1], path[i]) }
}

// A path of any length, for a claim to say that there is one.
pub spec data Path { nodes: List<Int> }

pub fn Graph.reversed(self) -> Graph {
  claim result.successors.size == @successors.size
  claim every from in 0..@successors.size {
    every to in 0..@successors.size { result.has_edge(to, from) == @has_edge(from, to) }
  }

  var sources = List.filled(@successors.size, List<Size>())
  for from, targets in @successors {
    for to in targets {
      invariant every node in 0..sources.size {
        every source in sources[node] { source <= from and @has_edge(source, node) }
      }

      invariant every source in 0..from {
        every node in @successors[source] { sources[node].has(source) }
      }

      sources[to].push(from)
    }
  }

  Graph { successors: sources }
}

// A search begins at all of its starts, and never steps onto a barrier. A node may be both.
pub data Query { starts: List<Size>, barriers: List<Size> = [] }

pub spec fn Query.is_start(self, node: Int) -> Bool {
  any start in @starts { start == node }
}

pub spec fn Query.is_barrier(self, node: Int) -> Bool {
  any barrier in @barriers { barrier == node }
}

// Whether the search may follow this path to `end`.
pub spec fn Query.allows(self, graph: Graph, path: [Int], end: Int) -> Bool {
  graph.has_path(path)
    and @is_start(path[0])
    and path[path.size - 1] == end
    and every i in 1..path.size { not @is_barrier(path[i]) }
}

pub spec fn Query.reaches(self, graph: Graph, node: Int) -> Bool {
  any path: Path { @allows(graph, path.nodes, node) }
}

type Mark = unseen | barrier | visited(Size)

// `parent` is the earlier visit that led to this one, and is none for a start.
data Visit { node: Size, parent: Size? }

// What a search found.
pub type Tree {
  pub readonly graph: ProofOnly<Graph>,
  pub readonly query: ProofOnly<Query>,
  marks: List<Mark>,
  visits: List<Visit>,
}
  claim are_in_step(@graph, @query, @marks, @visits)
  claim are_justified(@graph, @query, @visits)
  claim every start in @query.starts { is_visited(@marks, start) }
  claim are_explored(@graph, @marks, @visits, @visits.size)

pub fn Graph.search(self, query: Query) -> Tree {
  proved require every node in query.starts { @has_node(node) }
  proved require every node in query.barriers { @has_node(node) }
  claim result.graph == self and result.query == query
  claim every node in 0..@successors.size { result.has(node) == query.reaches(self, node) }

  @search_with(Overlaps { graph: proof_only(self) }, query)
}

// Finds the same tree as `search`, but sooner if many nodes lead to the same ones.
pub fn Graph.search_with(self, overlaps: Overlaps, query: Query) -> Tree {
  proved require overlaps.graph == self
  proved require every node in query.starts { @has_node(node) }
  proved require every node in query.barriers { @has_node(node) }
  claim result.graph == self and result.query == query
  claim every node in 0..@successors.size { result.has(node) == query.reaches(self, node) }

  var marks = List.filled(@successors.size, Mark.unseen), visits = List<Visit>()
  for node in query.barriers {
    invariant are_in_step(self, query, marks, visits)

    marks[node] = :barrier
  }

  prove every node in query.barriers { marks[node] is not :unseen }
  for done, node in query.starts {
    invariant are_in_step(self, query, marks, visits)
    invariant are_justified(self, query, visits)
    invariant every barrier in query.barriers { marks[barrier] is not :unseen }
    invariant every i in 0..done { is_visited(marks, query.starts[i]) }

    if marks[node] is :visited(_) { continue }
    marks[node] = :visited(visits.size)
    visits.push(Visit { node, parent: none })
  }

  var parent = 0, tried = BitSet.new()
  while parent < visits.size {
    invariant 0 <= parent <= visits.size
    invariant are_in_step(self, query, marks, visits)
    invariant are_justified(self, query, visits)
    invariant every barrier in query.barriers { marks[barrier] is not :unseen }
    invariant every start in query.starts { is_visited(marks, start) }
    invariant are_explored(self, marks, visits, parent)
    invariant every position, node in overlaps.common {
      if tried.has(position) { @has_node(node) and marks[node] is not :unseen }
    }

    from = visits[parent].node
    if @successors[from].size > many_edges
        and overlaps.targets_left(from, edit tried) is some(others) {
      visit_unseen(others, parent, edit marks, edit visits)
    } else {
      visit_unseen(@successors[from], parent, edit marks, edit visits)
    }

    prove every node in @successors[from] { marks[node] is not :unseen }
    parent += 1
  }

  tree = Tree { graph: proof_only(self), query: proof_only(query), marks, visits }
  prove every node in 0..@successors.size { tree.has(node) == query.reaches(self, node) } by {
    finds_what_is_reached(tree, node)
  }

  tree
}

// It's inline so that the usual call, with the graph's own list, needs no guard for each edge.
inline fn visit_unseen(
  nodes: [Size],
  parent: Size,
  edit marks: List<Mark>,
  edit visits: List<Visit>,
) {
  claim are_added(nodes, parent, old marks, old visits, marks, visits)
  claim every node in nodes { node < marks.size and marks[node] is not :unseen }

  for node in nodes {
    if marks[node] is :unseen {
      marks[node] = :visited(visits.size)
      visits.push(Visit { node, parent })
    }
  }
}

pub fn Tree.has(self, node: Int) -> Bool { @marks.get(node) is some(:visited(_)) }

// The nodes that were found, each once, nearest first.
pub fn Tree.nodes(self) -> List<Size> {
  claim every node in result { @graph.has_node(node) and @has(node) }
  claim every node in 0..@graph.successors.size {
    if @has(node) { result.has(node) }
  }

  @visits.map(visit => visit.node)
}

// A shortest path from a start to a node that was found.
pub fn Tree.path_to(self, node: Size) -> List<Int> {
  proved require @has(node)
  claim @query.allows(@graph, result, node)

  :visited(last) = @marks[node] else panic("the search found this node")
  var path: List<Int> = [node], at = last
  while @visits[at].parent is some(parent) {
    invariant path[0] == node and path[path.size - 1] == @visits[at].node
    invariant every i in 1..path.size {
      @graph.has_edge(path[i], path[i - 1]) and not @query.is_barrier(path[i - 1])
    }

    path.push(@visits[parent].node)
    at = parent
  }

  path.reversed()
}

spec fn is_visited(marks: [Mark], node: Int) -> Bool {
  0 <= node < marks.size and marks[node] is :visited(_)
}

// The marks say just what the visits and the barriers do.
spec fn are_in_step(graph: Graph, query: Query, marks: [Mark], visits: [Visit]) -> Bool {
  marks.size == graph.successors.size
    and every visit in visits { is_visited(marks, visit.node) }
    and every node, mark in marks {
      match mark {
        :unseen => true
        :barrier => query.is_barrier(node)
        :visited(at) => at < visits.size and visits[at].node == node
      }
    }
}

// Each visit is to a start, or follows an edge from an earlier visit.
spec fn are_justified(graph: Graph, query: Query, visits: [Visit]) -> Bool {
  every at, visit in visits {
    if visit.parent is some(parent) {
      parent < at
        and graph.has_edge(visits[parent].node, visit.node)
        and not query.is_barrier(visit.node)
    } else {
      query.is_start(visit.node)
    }
  }
}

// Whether all that's changed is that some unseen `nodes` have been visited, from this parent.
spec fn are_added(
  nodes: [Size],
  parent: Size,
  old_marks: [Mark],
  old_visits: [Visit],
  marks: [Mark],
  visits: [Visit],
) -> Bool {
  marks.size == old_marks.size
    and old_visits.is_prefix_of(visits)
    and every at in old_visits.size..visits.size {
      visits[at].parent == parent
        and nodes.has(visits[at].node)
        and is_visited(marks, visits[at].node)
        and old_marks[visits[at].node] is :unseen
    }
    and every node, mark in marks {
      mark == old_marks[node]
        or (old_marks[node] is :unseen
          and mark is :visited(at)
          and at < visits.size
          and visits[at].node == node)
    }
}

// No edge of the first `count` visits is left to follow.
spec fn are_explored(graph: Graph, marks: [Mark], visits: [Visit], count: Int) -> Bool {
  count <= visits.size and every at in 0..count {
    every node in 0..marks.size {
      if graph.has_edge(visits[at].node, node) { marks[node] is not :unseen }
    }
  }
}

spec fn Tree.path_of(self, at: Int) -> [Int] {
  require 0 <= at < @visits.size
  claim @query.allows(@graph, result, @visits[at].node)
  decreases at

  visit = @visits[at]
  if visit.parent is some(parent) { @path_of(parent) + [visit.node] } else { [visit.node] }
}

proof fn finds_what_is_reached(tree: Tree, node: Int) {
  require tree.graph.has_node(node)
  claim tree.has(node) == tree.query.reaches(tree.graph, node)

  if tree.marks[node] is :visited(at) {
    prove tree.query.allows(tree.graph, Path { nodes: tree.path_of(at) }.nodes, node)
  }
}
