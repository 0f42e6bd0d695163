import random { Rng }

type Node = Int where 0 <= it < 6

fn graph_of(edges: [(Node, Node)]) -> Graph {
  var successors = List.filled(6, List<Size>())
  for (from, to) in edges { successors[from].push(to) }
  Graph { successors }
}

test "a search goes around barriers and loops" {
  graph = graph_of([(0, 1), (1, 4), (0, 2), (2, 0), (2, 3), (3, 4), (5, 0)])
  tree = graph.search(Query { starts: [0], barriers: [1] })
  expect tree.nodes() == [0, 2, 3, 4]
  expect tree.path_to(4) == [0, 2, 3, 4]
  expect not tree.has(1) and not tree.has(5)
}

test "a barrier may be a start" {
  tree = graph_of([(0, 1)]).search(Query { starts: [0], barriers: [0] })
  expect tree.path_to(1) == [0, 1]
}

test "a start that's given twice is found once" {
  expect graph_of([(0, 1)]).search(Query { starts: [0, 0] }).nodes() == [0, 1]
}

test "a reversed graph leads the other way" {
  tree = graph_of([(0, 1), (1, 2), (2, 3)]).reversed().search(Query { starts: [2] })
  expect tree.nodes() == [2, 1, 0]
}

test "no edge would shorten a path" (edges: List<(Node, Node)>, start: Node) {
  tree = graph_of(edges).search(Query { starts: [start] })
  expect tree.path_to(start) == [start]
  for (from, to) in edges {
    if tree.has(from) { expect tree.path_to(to).size <= tree.path_to(from).size + 1 }
  }
}

test "a route has the ends and the landmarks of the tree's path" (
  edges: List<(Node, Node)>,
  starts: List<Node>,
  landmarks: List<Node>,
) {
  tree = graph_of(edges).search(Query { starts: starts.map(start => Size(start)) })
  routes = Routes.new(tree, List.filled_by(6, node => landmarks.any(each => each == node)))
  for node in tree.nodes() {
    path = tree.path_to(node)
    passed = path.filter(at => landmarks.any(each => each == at))
    expect routes.to(node) == Route { first: path[0], landmarks: passed, last: node }
  }
}

// Most nodes lead to much of a shared pool, in any order, and to a few others.
fn crowded_graph(edit rng: Rng) -> Graph {
  size = 400
  pools = List.filled_by(1 + rng.below(2), _ => List.filled_by(100, _ => Size(rng.below(size))))
  var successors = List<List<Size>>()
  for _ in 0..size {
    var targets = List.filled_by(rng.below(3), _ => Size(rng.below(size)))
    if rng.below(4) > 0 {
      targets.extend(pools[rng.below(pools.size)].filter(_ => rng.below(10) > 0))
    }

    rng.shuffle(edit targets)
    successors.push(targets)
  }

  Graph { successors }
}

test "overlaps change neither the order that nodes are found in, nor their paths" (seed: u64) {
  var rng = random.new(seed)
  graph = if each(true, false) {
    crowded_graph(edit rng)
  } else {
    crowded_graph(edit rng).reversed()
  }

  overlaps = Overlaps.of(graph, search_count: 100)
  expect overlaps.common.size > 50 and overlaps.wide.size > 50
  query = Query {
    starts: List.filled_by(1 + rng.below(3), _ => Size(rng.below(400))),
    barriers: List.filled_by(rng.below(100), _ => Size(rng.below(400))),
  }

  expect graph.search_with(overlaps, query).visits == graph.search(query).visits
}
