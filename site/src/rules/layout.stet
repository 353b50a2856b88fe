// Lays the stream out as a diagram that flows from left to right, and traces the seed along it.
import ./board { Board }
import ./stream { Stream, flows_by_a_last_link, flows_on }
import ./survey { Status, is_survey_of }

part proofs/layout

// A link, by the positions of its ends.
pub data Link { from: Size, to: Size }

// A row can be a fraction, for a patch that sits between its tributaries.
pub data Spot { column: Int, row: F64 }

pub data Layout { spots: List<Spot>, columns: Int, rows: Int }

const fewest_columns = 4

// The list has just the entered links, with those from upstream first.
spec fn are_links_of(links: [Link], stream: Stream) -> Bool {
  (every link: Link { links.has(link) == stream.is_linked(link.from, link.to) })
    and every later in 0..links.size {
      every earlier in 0..later { links[earlier].from <= links[later].from }
    }
}

spec fn lists_links_before(links: [Link], stream: Stream, from: Int, to: Int) -> Bool {
  (every link: Link {
    links.has(link)
      == (stream.is_linked(link.from, link.to)
        and (link.from < from or (link.from == from and link.to < to)))
  })
    and every later in 0..links.size {
      every earlier in 0..later { links[earlier].from <= links[later].from }
    }
}

pub fn links_of(stream: Stream) -> List<Link> {
  claim are_links_of(result, stream)

  var links = List<Link>()
  for from, patch in stream.patches {
    for to, other in stream.patches {
      invariant lists_links_before(links, stream, from, to)

      if patch.downstream.has(other.id) { links.push(Link { from, to }) }
    }
  }

  links
}

// The patches as a tree of tributaries. Where water forks, the longest way down is the branch.
type Tree { steps_to_outlet: List<Int>, tributaries: List<List<Size>> }

fn tree_of(count: Size, links: [Link]) -> Tree {
  var tree = Tree {
    steps_to_outlet: List.filled(count, 0),
    tributaries: List.filled(count, List<Size>()),
  }

  for from in reverse 0..count {
    outflows = links.filter(link => link.from == from).map(link => link.to)
    next = outflows.max_by(to => tree.steps_to_outlet[to]) else continue
    tree.steps_to_outlet[from] = tree.steps_to_outlet[next] + 1
    tree.tributaries[next].insert(0, from)
  }

  tree
}

// Each headwater has a row of its own. Patches with no links share the rows below those.
pub fn lay_out(stream: Stream) -> Layout {
  count = stream.patches.size
  links = links_of(stream)
  tree = tree_of(count, links)
  columns = max(fewest_columns, (tree.steps_to_outlet.max() else 0) + 1)
  var layout = Layout { spots: List.filled(count, Spot { column: 0, row: 0.0 }), columns, rows: 0 }
  var loose = List<Size>()
  for at in 0..count {
    if tree.steps_to_outlet[at] > 0 { continue }
    if links.any(link => link.to == at) { layout.place(tree, at) } else { loose.push(at) }
  }

  for nth, at in loose {
    layout.spots[at] = Spot { column: nth % columns, row: F64(layout.rows + nth / columns) }
  }

  layout.rows += Int(loose.size).ceil_div(columns)
  layout
}

fn Layout.place(edit self, tree: Tree, at: Size) {
  first_row = @rows
  for above in tree.tributaries[at] { @place(tree, above) }
  if tree.tributaries[at].is_empty() { @rows += 1 }
  @spots[at] = Spot {
    column: @columns - 1 - tree.steps_to_outlet[at],
    row: F64(first_row + @rows - 1) / 2.0,
  }
}

// The link is part of a chain from the source to the target.
pub spec fn is_between(stream: Stream, link: Link, source: Int, target: Int) -> Bool {
  stream.is_linked(link.from, link.to)
    and (link.from == source or stream.flows(source, link.from))
    and (link.to == target or stream.flows(link.to, target))
}

// The links that seed passes along, on its way from any of these sources to the target.
fn seed_route(stream: Stream, links: [Link], sources: [Size], target: Size) -> List<Link> {
  require target < stream.patches.size
  proved require are_links_of(links, stream)
  claim every link: Link {
    result.has(link) == any source in sources { is_between(stream, link, source, target) }
  }

  leads_there = Set.of(stream.above(target) + [target])
  var has_seed = Set.of(sources), route = List<Link>()
  for done, link in links {
    invariant every at: Size {
      has_seed.has(at) == (sources.has(at) or any taken in route { taken.to == at })
    }

    invariant every other: Link {
      route.has(other)
        == (links[..done].has(other)
          and any source in sources { is_between(stream, other, source, target) })
    }

    proof seed_has_arrived(stream, links, done, sources, target, route)
    if has_seed.has(link.from) and leads_there.has(link.to) {
      has_seed.add(link.to)
      route.push(link)
    }
  }

  route
}

// What the map is narrowed to: a species' id, and the position of the patch under the pointer.
pub data Focus { species: Int?, patch: Size? }

spec fn Focus.shows(self, species: Int, source: Int, target: Int) -> Bool {
  (@species is none or @species == species)
    and (@patch is none or @patch == source or @patch == target)
}

// The link lies between a seeding patch of this species and another of the same.
pub spec fn carries_seed(board: Board, link: Link, species: Int, focus: Focus) -> Bool {
  any target in 0..board.stream.patches.size {
    carries_seed_to(board, link, species, focus, target)
  }
}

spec fn carries_seed_to(board: Board, link: Link, species: Int, focus: Focus, target: Int) -> Bool {
  opaque

  any source, patch in board.stream.patches {
    patch.species == species
      and patch.is_source(board.season)
      and board.stream.can_reseed(source, target)
      and is_between(board.stream, link, source, target)
      and focus.shows(species, source, target)
  }
}

// The seed that the map draws: each link that carries any, with the seed's species.
pub fn seed_drifts(board: Board, statuses: [Status], focus: Focus) -> Set<(Link, Int)> {
  claim if is_survey_of(statuses, board) {
    every link: Link {
      every species: Int {
        result.has((link, species)) == carries_seed(board, link, species, focus)
      }
    }
  }

  links = links_of(board.stream)
  var drifts = Set<(Link, Int)>()
  for target, status in statuses {
    invariant if is_survey_of(statuses, board) {
      every link: Link {
        every species: Int {
          drifts.has((link, species))
            == any seen in 0..target { carries_seed_to(board, link, species, focus, seen) }
        }
      }
    }

    add_route(edit drifts, route_to(board, links, status, target, focus), status.species.id)
  }

  drifts
}

fn add_route(edit drifts: Set<(Link, Int)>, route: [Link], species: Int) {
  claim every link: Link {
    every other: Int {
      drifts.has((link, other))
        == ((old drifts).has((link, other)) or (other == species and route.has(link)))
    }
  }

  for link in route { drifts.add((link, species)) }
}

fn route_to(board: Board, links: [Link], status: Status, target: Size, focus: Focus) -> List<Link> {
  proved require are_links_of(links, board.stream)
  claim if status.is_true_of(board, target) {
    every link: Link {
      every species: Int {
        carries_seed_to(board, link, species, focus, target)
          == (species == status.species.id and result.has(link))
      }
    }
  }

  if focus.species is some(id) and id != status.species.id { return [] }
  sources = status.sources.filter(
    from => focus.patch is none or focus.patch == from or focus.patch == target
  )
  if sources.is_empty() { [] } else { seed_route(board.stream, links, sources, target) }
}
