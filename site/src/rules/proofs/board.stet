part of board

// `unlinked` is the list with the patch revised in place, and `patches` also has its inflows.
proof fn saved_as_entered(
  before: Stream,
  id: Int,
  details: Details,
  at: Size,
  unlinked: [Patch],
  patches: [Patch],
  stream: Stream,
) {
  require at < unlinked.size
    and unlinked[at].id == id
    and unlinked[at].downstream == details.downstream
  require is_as_saved(before, id, details, unlinked[at])
  require every other, patch in unlinked {
    other == at or (patch.id != id and before.patches.has(patch))
  }

  require every was in before.patches { was.id == id or unlinked.has(was) }
  require has_new_inflows(patches, unlinked, id, details.upstream)
  require is_permutation(stream.patches, patches)
  claim every from: Int {
    every to: Int {
      stream.has_link(from, to) == is_link_wanted(before, id, details, from, to)
    }
  }

  claim every patch in stream.patches { is_as_saved(before, id, details, patch) }
  claim every other: Int {
    stream.has_patch(other) == (other == id or before.has_patch(other))
  }
}

spec fn has_same_hours(patches: [Patch], before: [Patch]) -> Bool {
  every year: Int {
    patches.sum(patch => hours_of(patch.history.visits, year))
      == before.sum(patch => hours_of(patch.history.visits, year))
  }
}

proof fn relinking_keeps_hours(
  id: Int,
  upstream: [Int],
  unlinked: [Patch],
  patches: [Patch],
  stream: Stream,
) {
  require has_new_inflows(patches, unlinked, id, upstream)
  require is_permutation(stream.patches, patches)
  claim has_same_hours(stream.patches, unlinked)
}
