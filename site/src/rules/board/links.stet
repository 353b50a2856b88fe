// The links into a patch, which are kept by the patches that they come from.
part of board

// The stream with this patch added, or in place of the one that has its id, and with links to it
// from just the patches in `upstream`. It's none if that makes a loop.
fn with_patch(before: Stream, patch: Patch, upstream: [Int]) -> Stream? {
  claim if result is some(after) { has_just_this_change(after, before, patch, upstream) }
  claim if result is some(after) and keeps_its_visits(before, patch) {
    has_same_hours(after.patches, before.patches)
  }

  var patches = copy before.patches
  if before.position_of(patch.id) is some(at) { patches[at] = patch } else { patches.push(patch) }
  spec unlinked = patches
  set_inflows(edit patches, patch.id, upstream)
  after = try Stream.of(patches)
  proof relinking_keeps_hours(patch.id, upstream, unlinked, patches, after)
  proof relinking_keeps_the_rest(before, patch, upstream, unlinked, patches, after)
  after
}

// Links just these patches to the one that has this id.
fn set_inflows(edit patches: List<Patch>, id: Int, upstream: [Int]) {
  claim has_new_inflows(patches, old patches, id, upstream)

  for edit other in patches {
    if other.id != id { set_link(edit other, id, upstream.has(other.id)) }
  }
}

fn set_link(edit patch: Patch, to: Int, is_linked: Bool) {
  claim identical(patch, Patch { ..old patch, downstream: patch.downstream })
  claim every id: Int {
    patch.downstream.has(id) == if id == to { is_linked } else { (old patch).downstream.has(id) }
  }

  if not is_linked {
    patch.downstream.retain(id => id != to)
  } else if not patch.downstream.has(to) {
    patch.downstream.push(to)
  }
}

// The rest is for the claims above.

spec fn has_just_this_change(after: Stream, before: Stream, patch: Patch, upstream: [Int]) -> Bool {
  (every id: Int {
    after.has_patch(id) == (id == patch.id or before.has_patch(id))
  })
    and (every it in after.patches {
      if it.id == patch.id {
        it == Patch { ..patch, downstream: it.downstream }
      } else {
        is_kept(before, it)
      }
    })
    and every from: Int {
      every to: Int {
        after.has_link(from, to)
          == if from == patch.id {
            patch.downstream.has(to)
          } else if to == patch.id {
            upstream.has(from) and before.has_patch(from)
          } else {
            before.has_link(from, to)
          }
      }
    }
}

spec fn keeps_its_visits(before: Stream, patch: Patch) -> Bool {
  (before.has_patch(patch.id) or patch.history.visits.is_empty()) and every was in before.patches {
    was.id != patch.id or was.history.visits == patch.history.visits
  }
}

spec fn has_new_inflows(patches: [Patch], before: [Patch], id: Int, upstream: [Int]) -> Bool {
  patches.size == before.size and every at, patch in patches {
    patch == Patch { ..before[at], downstream: patch.downstream } and every to: Int {
      patch.downstream.has(to)
        == if to == id and patch.id != id {
          upstream.has(patch.id)
        } else {
          before[at].downstream.has(to)
        }
    }
  }
}

spec fn has_same_hours(patches: [Patch], before: [Patch]) -> Bool {
  every year: Int {
    patches.sum(patch => hours_of(patch.history.visits, year))
      == before.sum(patch => hours_of(patch.history.visits, year))
  }
}
