// The paths of a search in brief. Many paths can share a long stretch that has no landmark, and
// these pass over it in one step.
part of search

// A path's two ends, and each of its nodes that's a landmark, in order. An end may be one too.
pub data Route { first: Int, landmarks: List<Int>, last: Int }

pub spec fn Route.sums_up(self, path: [Int], is_landmark: [Bool]) -> Bool {
  path.size > 0
    and @first == path[0]
    and @last == path[path.size - 1]
    and @landmarks == landmarks_on(path, is_landmark)
}

pub spec fn landmarks_on(path: [Int], is_landmark: [Bool]) -> [Int] {
  path.filter(node => is_landmark.get(node) == true)
}

// The node that a visit's path starts at, and the last visit on that path that's to a landmark.
data Trail { start: Size, landmark: Size? }

pub type Routes {
  pub readonly tree: Tree,
  pub readonly is_landmark: ProofOnly<List<Bool>>,
  trails: List<Trail>,  // Has one for each visit.
}
  claim @trails.size == @tree.visits.size
  claim every at, trail in @trails { is_trail(trail, @tree, @is_landmark, at) }

// `is_landmark` has a flag for each node.
pub fn Routes.new(take tree: Tree, is_landmark: List<Bool>) -> Routes {
  claim identical(result.tree, old tree) and result.is_landmark == is_landmark

  var trails = List<Trail>()
  for at, visit in tree.visits {
    before = if visit.parent is some(parent) {
      trails[parent]
    } else {
      Trail { start: visit.node, landmark: none }
    }

    trails.push(if is_landmark[visit.node] { Trail { ..before, landmark: at } } else { before })
  }

  Routes { tree, is_landmark: proof_only(is_landmark), trails }
}

// Sums up the tree's path to a node that was found, and takes time only for its landmarks.
pub fn Routes.to(self, node: Size) -> Route {
  proved require @tree.has(node)
  claim any path: Path {
    @tree.query.allows(@tree.graph, path.nodes, node) and result.sums_up(path.nodes, @is_landmark)
  }

  :visited(last) = @tree.marks[node] else panic("the search found this node")
  var landmarks = List<Int>(), next = @trails[last].landmark
  while next is some(at) {
    invariant is_landmark_or_none(next, @tree, @is_landmark)
    invariant landmarks_as_far_as(last, @tree, @is_landmark)
      == landmarks_as_far_as(next, @tree, @is_landmark) + landmarks.reversed()

    visit = @tree.visits[at]
    landmarks.push(visit.node)
    next = if visit.parent is some(parent) { @trails[parent].landmark } else { none }
  }

  route = Route { first: @trails[last].start, landmarks: landmarks.reversed(), last: node }
  prove route.sums_up(Path { nodes: @tree.path_of(last) }.nodes, @is_landmark)
  route
}

spec fn is_trail(trail: Trail, tree: Tree, is_landmark: [Bool], at: Size) -> Bool {
  at < tree.visits.size
    and trail.start == tree.path_of(at)[0]
    and is_landmark_or_none(trail.landmark, tree, is_landmark)
    and landmarks_as_far_as(trail.landmark, tree, is_landmark)
      == landmarks_as_far_as(at, tree, is_landmark)
}

spec fn is_landmark_or_none(visit: Size?, tree: Tree, is_landmark: [Bool]) -> Bool {
  at = visit else return true
  at < tree.visits.size and is_landmark.get(tree.visits[at].node) == true
}

spec fn landmarks_as_far_as(visit: Size?, tree: Tree, is_landmark: [Bool]) -> [Int] {
  if visit is some(at) and at < tree.visits.size {
    landmarks_on(tree.path_of(at), is_landmark)
  } else {
    []
  }
}

pub proof fn landmarks_reverse(path: [Int], is_landmark: [Bool]) {
  claim landmarks_on(path.reversed(), is_landmark) == landmarks_on(path, is_landmark).reversed()
}
