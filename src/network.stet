// A directed network of numbered nodes, and the shortest paths in it. The graph library's searches
// have no depth limit, and a few links too many reach every word of a language.
import bitset { BitSet }

pub type Node = Size

// `links[node]` has the nodes that `node` leads to.
pub type Network { pub readonly links: List<List<Node>> = [] }
  claim every row in @links {
    every node in row { node < @links.size }
  }

pub fn Network.new() -> Network { Network {} }

pub fn Network.size(self) -> Size { @links.size }

pub fn Network.add_node(edit self) -> Node {
  claim result == (old self).size() and @size() == result + 1
  claim every one: Int {
    every other: Int { @has_link(one, other) == (old self).has_link(one, other) }
  }

  @links.push([])
  @links.size - 1
}

pub fn Network.add_link(edit self, from: Node, to: Node) {
  require from < @size(), to < @size()
  claim @size() == (old self).size()
  claim every one: Int {
    every other: Int {
      @has_link(one, other) == ((old self).has_link(one, other) or (one == from and other == to))
    }
  }

  @links[from].push(to)
}

// Each node's backward links are in the order of the nodes that they lead to.
pub fn Network.reversed(self) -> Network {
  claim result.size() == @size()
  claim every one in 0..@size() {
    every other in 0..@size() { result.has_link(other, one) == @has_link(one, other) }
  }

  var backward = Network { links: List.filled(@size(), List<Node>()) }
  for from, row in @links {
    for i, to in row {
      invariant every one in 0..@size() {
        every other in 0..@size() {
          backward.has_link(other, one)
            == ((one < from and @has_link(one, other)) or (one == from and row[..i].has(other)))
        }
      }

      backward.add_link(to, from)
    }
  }

  backward
}

// ## What a path is

pub spec fn Network.has_link(self, from: Int, to: Int) -> Bool {
  0 <= from < @links.size and any node in @links[from] { node == to }
}

pub spec fn Network.is_reverse_of(self, forward: Network) -> Bool {
  @size() == forward.size() and every one: Int {
    every other: Int { @has_link(other, one) == forward.has_link(one, other) }
  }
}

// Whether following at most `steps` links leads from one node to the other.
pub spec fn Network.reaches(self, from: Int, to: Int, steps: Int) -> Bool {
  if steps <= 0 { return steps == 0 and from == to }
  @reaches(from, to, steps - 1)
    or any last in 0..@links.size { @reaches(from, last, steps - 1) and @has_link(last, to) }
}

pub spec fn Network.is_distance(self, from: Int, to: Int, steps: Int) -> Bool {
  @reaches(from, to, steps) and not @reaches(from, to, steps - 1)
}

pub spec fn Network.is_path(self, path: [Node], from: Int, to: Int) -> Bool {
  path.size > 0
    and path[0] == from
    and path[path.size - 1] == to
    and every i in 1..path.size { @has_link(path[i - 1], path[i]) }
}

// `reaches` overlooks no chain of links, so where it's false there is none that's short enough.
pub proof fn Network.no_path_is_overlooked(self, path: [Node], from: Int, to: Int, steps: Int) {
  require @is_path(path, from, to), path.size - 1 <= steps
  claim @reaches(from, to, steps)

  if path.size > 1 {
    @no_path_is_overlooked(path[..path.size - 1], from, path[path.size - 2], steps - 1)
  }
}

proof fn Network.reaches_with_more(self, from: Int, to: Int, steps: Int, more: Int) {
  require @reaches(from, to, steps), steps <= more
  claim @reaches(from, to, more)

  if steps < more { @reaches_with_more(from, to, steps, more - 1) }
}

// ## Searching

// A search, ring by ring: the nodes at each distance from its start, as far as it has come. If many
// searches use one Sweep in turn, each only takes time for the nodes that it reaches.
pub type Sweep { rings: List<List<Node>> = [], is_seen: List<Bool> = [] }
  claim every node in 0..@is_seen.size {
    @is_seen[node] == any ring in @rings { ring.has(node) }
  }

pub fn Sweep.new() -> Sweep { Sweep {} }

fn Sweep.depth(self) -> Size { @rings.size - 1 }

// Returns the rings, and leaves the sweep as if it had seen nothing.
fn Sweep.finish(edit self) -> List<List<Node>> {
  claim result == old @rings and @rings.is_empty()

  unmark(@rings, edit @is_seen)
  replace(edit @rings, [])
}

fn unmark(rings: [List<Node>], edit is_seen: List<Bool>) {
  claim is_seen.size == (old is_seen).size
  claim every node in 0..is_seen.size {
    is_seen[node] == ((old is_seen)[node] and not any ring in rings { ring.has(node) })
  }

  for ring in rings {
    for node in ring { is_seen[node] = false }
  }
}

spec fn Network.is_sweep_from(self, sweep: Sweep, start: Int) -> Bool {
  sweep.rings.size > 0
    and sweep.is_seen.size == @size()
    and (every ring in sweep.rings {
      every node in ring { node < @size() }
    })
    and (every node in 0..@size() {
      sweep.is_seen[node] == @reaches(start, node, sweep.rings.size - 1)
    })
    and every steps, ring in sweep.rings {
      every node in 0..@size() { ring.has(node) == @is_distance(start, node, steps) }
    }
}

fn Network.start_sweep(self, edit sweep: Sweep, start: Node) {
  require start < @size()
  claim @is_sweep_from(sweep, start) and sweep.rings.size == 1

  _ = sweep.finish()
  if sweep.is_seen.size != @size() { sweep.is_seen = List.filled(@size(), false) }
  sweep.is_seen[start] = true
  sweep.rings.push([start])
}

fn Network.widen(self, edit sweep: Sweep, start: Node) {
  proved require @is_sweep_from(sweep, start)
  claim @is_sweep_from(sweep, start) and sweep.rings.size == (old sweep).rings.size + 1

  next = @next_ring(sweep.rings[sweep.depth()], edit sweep.is_seen)
  sweep.rings.push(next)
}

fn Network.next_ring(self, ring: [Node], edit is_seen: List<Bool>) -> List<Node> {
  proved require is_seen.size == @size(), every node in ring { node < @size() }
  claim is_seen.size == @size(), every node in result { node < @size() }
  claim every node in 0..@size() {
    is_seen[node] == ((old is_seen)[node] or any from in ring { @has_link(from, node) })
  }

  claim every node in 0..@size() {
    result.has(node) == (is_seen[node] and not (old is_seen)[node])
  }

  var next = List<Node>()
  for from in ring {
    for to in @links[from] {
      if not is_seen[to] {
        is_seen[to] = true
        next.push(to)
      }
    }
  }

  next
}

// Returns the nodes at each distance from `from`, starting at 0.
pub fn Network.rings(self, from: Node, depth: Size, edit sweep: Sweep) -> List<List<Node>> {
  require from < @size()
  claim result.size == depth + 1
  claim every ring in result {
    every node in ring { node < @size() }
  }

  claim every steps, ring in result {
    every node in 0..@size() { ring.has(node) == @is_distance(from, node, steps) }
  }

  claim every node in 0..@size() {
    @reaches(from, node, depth) == any ring in result { ring.has(node) }
  }

  @start_sweep(edit sweep, from)
  for done in 0..depth {
    invariant @is_sweep_from(sweep, from) and sweep.depth() == done

    @widen(edit sweep, from)
  }

  sweep.finish()
}

// ## Searching from both ends

spec fn Network.meets(
  self,
  backward: Network,
  from: Int,
  to: Int,
  ahead: Int,
  behind: Int,
) -> Bool {
  any middle in 0..@size() {
    @reaches(from, middle, ahead) and backward.reaches(to, middle, behind)
  }
}

// However its links are divided between the two searches, they meet just if there's a path.
proof fn Network.ends_meet(self, backward: Network, from: Int, to: Int, ahead: Int, behind: Int) {
  require backward.is_reverse_of(self), 0 <= to < @size(), ahead >= 0, behind >= 0
  claim @reaches(from, to, ahead + behind) == @meets(backward, from, to, ahead, behind)

  if behind > 0 { @ends_meet(backward, from, to, ahead + 1, behind - 1) }
}

fn Network.links_to_follow(self, sweep: Sweep) -> Int {
  sweep.rings[sweep.depth()].sum(node => @links[node].size)
}

// Returns a path with the fewest links, including both ends, unless it needs more than `depth`. If
// there are several, it's the first in the order of the links.
//
// In a dense network, a search from one end would follow nearly every link. So this searches from
// both, always widening the cheaper side, and stops where they meet.
pub fn Network.shortest_path(
  self,
  backward: Network,
  from: Node,
  to: Node,
  depth: Size,
) -> List<Node>? {
  require from < @size(), to < @size()
  proved require backward.is_reverse_of(self)
  claim (result is not none) == @reaches(from, to, depth)
  claim if result is some(path) {
    @is_path(path, from, to) and @is_distance(from, to, path.size - 1) and path.size - 1 <= depth
  }

  var ahead = Sweep.new(), behind = Sweep.new()
  @start_sweep(edit ahead, from)
  backward.start_sweep(edit behind, to)
  loop {
    invariant @is_sweep_from(ahead, from) and backward.is_sweep_from(behind, to)
    invariant not @reaches(from, to, ahead.depth() + behind.depth() - 1)

    proof @ends_meet(backward, from, to, ahead.depth(), behind.depth())
    proof if ahead.depth() > 0 {
      @ends_meet(backward, from, to, ahead.depth() - 1, behind.depth())
    }

    if ahead.rings[ahead.depth()].first_where(node => behind.is_seen[node]) is some(middle) {
      proof if behind.depth() > 0 {
        @ends_meet(backward, from, to, ahead.depth(), behind.depth() - 1)
      }

      prove backward.is_distance(to, middle, behind.depth())
      proof @reaches_with_more(from, to, ahead.depth() + behind.depth(), depth)
      return @path_through(middle, ahead, behind)
    }

    if ahead.depth() + behind.depth() == depth { return none }
    if @links_to_follow(ahead) <= backward.links_to_follow(behind) {
      @widen(edit ahead, from)
    } else {
      backward.widen(edit behind, to)
    }
  }
}

fn Network.path_through(self, middle: Node, ahead: Sweep, behind: Sweep) -> List<Node> {
  proved require ahead.rings.size > 0, ahead.rings[ahead.depth()].has(middle)
  proved require behind.rings.size > 0, behind.rings[behind.depth()].has(middle)
  claim result.size == ahead.depth() + behind.depth() + 1
  claim ahead.rings[0].has(result[0]) and behind.rings[0].has(result[result.size - 1])
  claim every i in 1..result.size { @has_link(result[i - 1], result[i]) }

  var path: List<Node> = [middle]
  for steps in reverse 0..ahead.depth() {
    before = ahead.rings[steps].first_where(node => @links[node].has(path[0]))
      else panic("each node of a ring is linked from the ring before it")
    path.insert(0, before)
  }

  for steps in reverse 0..behind.depth() {
    ring = BitSet.of(behind.rings[steps])
    after = @links[path[path.size - 1]].first_where(node => ring.has(node))
      else panic("each node of a backward ring is linked to the ring before it")
    path.push(after)
  }

  path
}
