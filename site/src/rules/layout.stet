// Lays the stream out as a diagram that flows from left to right, and traces the seed along it.
import ./stream { Stream }

// A link, by the positions of its ends.
pub data Link { from: Size, to: Size }

// A row can be a fraction, for a patch that sits between its tributaries.
pub data Spot { column: Int, row: F64 }

pub data Layout { spots: List<Spot>, columns: Int, rows: Int }

const fewest_columns = 4

pub fn links_of(stream: Stream) -> List<Link> {
  var links = List<Link>()
  for from, patch in stream.patches {
    for to, other in stream.patches {
      if patch.downstream.has(other.id) { links.push(Link { from, to }) }
    }
  }

  links
}

// The patches as a tree of tributaries. Where water forks, the longest way down is the branch.
type Tree { steps_to_outlet: List<Int>, tributaries: List<List<Size>> }

fn tree_of(count: Size, links: [Link]) -> Tree {
  var tree = Tree {
    steps_to_outlet: List.filled(count, 0),
    tributaries: List.filled(count, List<Size>()),
  }

  for from in reverse 0..count {
    outflows = links.filter(link => link.from == from).map(link => link.to)
    next = outflows.max_by(to => tree.steps_to_outlet[to]) else continue
    tree.steps_to_outlet[from] = tree.steps_to_outlet[next] + 1
    tree.tributaries[next].insert(0, from)
  }

  tree
}

// Each headwater has a row of its own. Patches with no links share the rows below those.
pub fn lay_out(stream: Stream) -> Layout {
  count = stream.patches.size
  links = links_of(stream)
  tree = tree_of(count, links)
  columns = max(fewest_columns, (tree.steps_to_outlet.max() else 0) + 1)
  var layout = Layout { spots: List.filled(count, Spot { column: 0, row: 0.0 }), columns, rows: 0 }
  var loose = List<Size>()
  for at in 0..count {
    if tree.steps_to_outlet[at] > 0 { continue }
    if links.any(link => link.to == at) { layout.place(tree, at) } else { loose.push(at) }
  }

  for nth, at in loose {
    layout.spots[at] = Spot { column: nth % columns, row: F64(layout.rows + nth / columns) }
  }

  layout.rows += Int(loose.size).ceil_div(columns)
  layout
}

fn Layout.place(edit self, tree: Tree, at: Size) {
  first_row = @rows
  for above in tree.tributaries[at] { @place(tree, above) }
  if tree.tributaries[at].is_empty() { @rows += 1 }
  @spots[at] = Spot {
    column: @columns - 1 - tree.steps_to_outlet[at],
    row: F64(first_row + @rows - 1) / 2.0,
  }
}

// The links that seed passes along, on its way from any of these sources to the target. The links
// have to be in the order that `links_of` gives.
pub fn seed_route(stream: Stream, links: [Link], sources: [Size], target: Size) -> List<Link> {
  leads_there = Set.of(stream.above(target) + [target])
  var has_seed = Set.of(sources), route = List<Link>()
  for link in links {
    if has_seed.has(link.from) and leads_there.has(link.to) {
      has_seed.add(link.to)
      route.push(link)
    }
  }

  route
}
