// The links into a patch, which are kept by the patches that they come from.
part of board

// Links just these patches to the one that has this id.
fn set_inflows(edit patches: List<Patch>, id: Int, upstream: [Int]) {
  claim has_new_inflows(patches, old patches, id, upstream)

  for edit other in patches {
    if other.id != id { set_link(edit other, id, upstream.has(other.id)) }
  }
}

fn set_link(edit patch: Patch, to: Int, is_linked: Bool) {
  claim identical(patch, Patch { ..old patch, downstream: patch.downstream })
  claim every id: Int {
    patch.downstream.has(id) == if id == to { is_linked } else { (old patch).downstream.has(id) }
  }

  if not is_linked {
    patch.downstream.retain(id => id != to)
  } else if not patch.downstream.has(to) {
    patch.downstream.push(to)
  }
}

// The rest is for the claims above.

spec fn has_new_inflows(patches: [Patch], before: [Patch], id: Int, upstream: [Int]) -> Bool {
  patches.size == before.size and every at, patch in patches {
    patch == Patch { ..before[at], downstream: patch.downstream } and every to: Int {
      patch.downstream.has(to)
        == if to == id and patch.id != id {
          upstream.has(patch.id)
        } else {
          before[at].downstream.has(to)
        }
    }
  }
}
