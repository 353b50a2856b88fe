part of board

// `unlinked` is the list with the patch in its place, and `patches` also has its inflows.
proof fn relinking_keeps_the_rest(
  before: Stream,
  patch: Patch,
  upstream: [Int],
  unlinked: [Patch],
  patches: [Patch],
  after: Stream,
) {
  require unlinked.has(patch)
  require every it in unlinked {
    if it.id == patch.id { it == patch } else { before.patches.has(it) }
  }

  require every was in before.patches { was.id == patch.id or unlinked.has(was) }
  require has_new_inflows(patches, unlinked, patch.id, upstream)
  require is_permutation(after.patches, patches)
  claim has_just_this_change(after, before, patch, upstream)
}

proof fn relinking_keeps_hours(
  id: Int,
  upstream: [Int],
  unlinked: [Patch],
  patches: [Patch],
  stream: Stream,
) {
  require has_new_inflows(patches, unlinked, id, upstream)
  require is_permutation(stream.patches, patches)
  claim has_same_hours(stream.patches, unlinked)
}
