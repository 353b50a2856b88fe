// The patches and the links between them, and the rule for reseeding. Seed rides the entered links,
// past any other patch on the way, and only counts where it reaches a patch of its own species.
import json { Json }
import ./history { History, Year }
import ./patch { Patch }

// The patches are kept in flow order, so that every link leads to a later one. That rules out
// loops, and lets one pass find everything that's upstream of a patch.
pub type Stream { pub readonly patches: List<Patch> = [] }
  claim is_in_flow_order(@patches)

pub Stream is Json

fn is_in_flow_order(patches: [Patch]) -> Bool {
  every later in 0..patches.size {
    every earlier in 0..=later {
      not patches[later].downstream.has(patches[earlier].id)
        and (earlier == later or patches[earlier].id != patches[later].id)
    }
  }
}

pub fn Stream.empty() -> Stream { Stream {} }

// Puts the patches in flow order. It's none if their links make a loop, or two have the same id.
pub fn Stream.of(patches: [Patch]) -> Stream? {
  claim if result is some(stream) { is_permutation(stream.patches, patches) }

  ordered = try upstream_first(patches)
  if is_in_flow_order(ordered) { Stream { patches: ordered } } else { none }
}

// Repeatedly takes the first patch that no unplaced one flows into, so an order that's already
// right is kept.
fn upstream_first(patches: [Patch]) -> List<Patch>? {
  claim if result is some(ordered) { is_permutation(ordered, patches) }

  var unplaced: List<Patch> = patches, ordered = List<Patch>()
  while not unplaced.is_empty() {
    invariant is_permutation(ordered + unplaced, patches)

    head =
      try unplaced.find_where(patch => not unplaced.any(other => other.downstream.has(patch.id)))
    ordered.push(unplaced.remove(head))
  }

  ordered
}

pub fn Stream.position_of(self, id: Int) -> Size? { @patches.find_where(patch => patch.id == id) }

pub spec fn Stream.has_patch(self, id: Int) -> Bool {
  any patch in @patches { patch.id == id }
}

// A link between two ids, which unlike positions stay the same when the patches are reordered.
pub spec fn Stream.has_link(self, from: Int, to: Int) -> Bool {
  any patch in @patches { patch.id == from and patch.downstream.has(to) }
}

// The ids of the patches that link straight to this one.
pub fn Stream.linked_to(self, id: Int) -> List<Int> {
  claim every from: Int { result.has(from) == @has_link(from, id) }

  @patches.filter(patch => patch.downstream.has(id)).map(patch => patch.id)
}

pub fn Stream.set_history(edit self, at: Size, take history: History) {
  require at < @patches.size

  @patches[at].history = history
}

pub fn Stream.set_aside(edit self, at: Size, season: Year?) {
  require at < @patches.size

  @patches[at].set_aside_in = season
}

pub fn Stream.set_promise(edit self, at: Size, season: Year, is_promised: Bool) {
  require at < @patches.size

  @patches[at].promised_in.retain(year => year != season)
  if is_promised { @patches[at].promised_in.push(season) }
}

pub fn Stream.allow_parts(edit self, at: Size) {
  require at < @patches.size

  @patches[at].allows_parts = true
}

pub spec fn Stream.is_linked(self, from: Int, to: Int) -> Bool {
  0 <= from < @patches.size
    and 0 <= to < @patches.size
    and @patches[from].downstream.has(@patches[to].id)
}

// A chain of entered links leads from one position to the other.
pub spec fn Stream.flows(self, from: Int, to: Int) -> Bool {
  decreases max(0, to - from)

  0 <= from < to < @patches.size
    and (@is_linked(from, to)
      or any next in from + 1..to { @is_linked(from, next) and @flows(next, to) })
}

// The brief's rule.
pub spec fn Stream.can_reseed(self, from: Int, to: Int) -> Bool {
  @flows(from, to) and @patches[from].species == @patches[to].species
}

// `flows` only looks further down the list, and this shows that it misses no chain by doing so.
pub proof fn every_chain_flows(stream: Stream, chain: [Int]) {
  require chain.size >= 2
  require every step in 1..chain.size { stream.is_linked(chain[step - 1], chain[step]) }
  claim stream.flows(chain[0], chain[chain.size - 1])

  if chain.size > 2 { every_chain_flows(stream, chain[1..]) }
}

pub proof fn flows_on(stream: Stream, from: Int, through: Int, to: Int) {
  require stream.flows(from, through) and stream.flows(through, to)
  claim stream.flows(from, to)
  decreases max(0, through - from)

  prove every next in from + 1..through {
    if stream.is_linked(from, next) and stream.flows(next, through) { stream.flows(next, to) }
  } by {
    flows_on(stream, next, through, to)
  }
}

// A chain can be taken apart from its lower end too.
pub proof fn flows_by_a_last_link(stream: Stream, from: Int, to: Int) {
  require stream.flows(from, to)
  claim any last in from..to {
    stream.is_linked(last, to) and (last == from or stream.flows(from, last))
  }

  decreases max(0, to - from)

  prove every next in from + 1..to {
    if stream.is_linked(from, next) and stream.flows(next, to) {
      any last in from..to { stream.is_linked(last, to) and stream.flows(from, last) }
    }
  } by {
    flows_by_a_last_link(stream, next, to)
  }
}

// The positions of all the patches whose water reaches this one, nearest in the list first.
pub fn Stream.above(self, to: Size) -> List<Size> {
  require to < @patches.size
  claim every from: Size { result.has(from) == @flows(from, to) }

  var found = List<Size>(), on_the_way = Set<Int>()
  on_the_way.add(@patches[to].id)
  for from in reverse 0..to {
    invariant every other: Size { found.has(other) == (other >= from and @flows(other, to)) }
    invariant every id: Int {
      on_the_way.has(id) == (id == @patches[to].id or found.any(other => @patches[other].id == id))
    }

    if @patches[from].downstream.any(id => on_the_way.has(id)) {
      prove @flows(from, to)
      found.push(from)
      on_the_way.add(@patches[from].id)
    }
  }

  found
}

// The positions of the patches that would reseed this one, if they set seed.
pub fn Stream.kin_above(self, to: Size) -> List<Size> {
  require to < @patches.size
  claim every from: Size { result.has(from) == @can_reseed(from, to) }

  @above(to).filter(from => @patches[from].species == @patches[to].species)
}

// The positions of the patches that are reseeding this one in the open season.
pub fn Stream.sources(self, to: Size, now: Year) -> List<Size> {
  require to < @patches.size
  claim every from: Size {
    result.has(from) == (@can_reseed(from, to) and @patches[from].is_source(now))
  }

  @kin_above(to).filter(from => @patches[from].is_seeding(now))
}

// Seed may have landed here in that season, from the patch itself or from its kin upstream.
pub spec fn Stream.got_seed(self, at: Int, year: Int, now: Int) -> Bool {
  any from, patch in @patches {
    (from == at or @can_reseed(from, at)) and patch.shed_seed(year, now)
  }
}

pub spec fn Stream.last_got_seed_in(self, at: Int, year: Int, now: Int) -> Bool {
  @got_seed(at, year, now) and every later in year + 1..=now { not @got_seed(at, later, now) }
}

// The last season up to `year` in which seed may have landed here, from the patch or from upstream.
pub fn Stream.last_seedfall(self, at: Size, year: Int) -> Int {
  require at < @patches.size
  claim any from, patch in @patches {
    (from == at or @can_reseed(from, at)) and patch.last_seeded(year) == result
  }

  claim every from, patch in @patches {
    if from == at or @can_reseed(from, at) { patch.last_seeded(year) <= result }
  }

  var last = @patches[at].last_seeded(year)
  kin = @kin_above(at)
  for done, from in kin {
    invariant every seen in kin[..done] + [at] { @patches[seen].last_seeded(year) <= last }

    last = max(last, @patches[from].last_seeded(year))
  }

  last
}
