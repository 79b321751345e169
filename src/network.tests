const node_count = 7
type SmallNode = Int where 0 <= it < node_count
type SmallDepth = Int where 0 <= it <= node_count

fn network_of(links: [(SmallNode, SmallNode)]) -> Network {
  var network = Network {}
  for _ in 0..node_count { _ = network.add_node() }
  for (from, to) in links { network.add_link(from, to) }
  network
}

fn Network.path(self, from: Node, to: Node, depth: Size) -> List<Node>? {
  @shortest_path(@reversed(), from, to, depth)
}

test "a path takes the shortcut, follows links one way, and stops at the depth" {
  network = network_of([(0, 1), (1, 2), (2, 3), (1, 3), (3, 3), (2, 0)])
  expect network.path(0, 3, 5) == [0, 1, 3]
  expect network.path(0, 3, 2) == [0, 1, 3]
  expect network.path(0, 3, 1) is none
  expect network.path(3, 0, 5) is none
  expect network.path(4, 4, 0) == [4]
}

test "distances agree with Floyd-Warshall" (
  links: List<(SmallNode, SmallNode)>,
  depth: SmallDepth,
) {
  var distances = List.filled(node_count, List.filled(node_count, 99))
  for (from, to) in links { distances[from][to] = 1 }
  for node in 0..node_count { distances[node][node] = 0 }
  for via in 0..node_count {
    for from in 0..node_count {
      for to in 0..node_count {
        distances[from][to] = min(distances[from][to], distances[from][via] + distances[via][to])
      }
    }
  }

  network = network_of(links)
  var sweep = Sweep.new()
  for from, row in distances {
    for steps, ring in network.rings(from, depth, edit sweep) {
      expect every to, distance in row { ring.has(to) == (distance == steps) }
    }

    for to, distance in row {
      found = network.path(from, to, depth).map(path => path.size - 1)
      expect found == if distance <= depth { some(distance) } else { none }
    }
  }
}

// Every way to follow exactly this many links from the end of `path`, in the order of the links.
fn walks(network: Network, path: [Node], steps: Size) -> List<List<Node>> {
  if steps == 0 { return [copy path] }
  network.links[path[path.size - 1]].flat_map(next => walks(network, path + [next], steps - 1))
}

type FewLinks = List<(SmallNode, SmallNode)> where it.size <= 16

// A lead may cite a path, so it mustn't depend on how the search goes about it.
test "of the shortest paths, it's the first in the order of the links" (links: FewLinks) {
  network = network_of(Set.of(links).keys())
  for from in 0..node_count {
    by_length = List.filled_by(5, steps => walks(network, [from], steps)).join([])
    for to in 0..node_count {
      expect network.path(from, to, 4) == by_length.first_where(path => path.last() == to)
    }
  }
}
