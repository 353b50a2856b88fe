// What the other patches lose when one is removed.
import ./stream { Stream }

pub data Losses {
  cut_off: List<Size>,  // Those that lose a patch of their own species upstream, by old position.
  is_stream_cut: Bool,  // Water no longer runs between some two patches that remain.
}

pub fn losses(before: Stream, after: Stream) -> Losses {
  claim every to: Size { result.cut_off.has(to) == loses_kin(before, after, to) }
  claim result.is_stream_cut == any to in 0..before.patches.size { is_cut_above(before, after, to) }

  var cut_off = List<Size>(), is_stream_cut = false
  for to, patch in before.patches {
    invariant every at: Size {
      cut_off.has(at) == (at < to and loses_kin(before, after, at))
    }

    invariant is_stream_cut == any at in 0..to { is_cut_above(before, after, at) }

    lost = lost_above(before, after, to)
    if lost.any(from => before.patches[from].species == patch.species) { cut_off.push(to) }
    if lost.any(from => after.position_of(before.patches[from].id) is not none) {
      is_stream_cut = true
    }
  }

  Losses { cut_off, is_stream_cut }
}

// The patch remains, and one that could reseed it no longer can.
spec fn loses_kin(before: Stream, after: Stream, to: Int) -> Bool {
  any from in 0..before.patches.size {
    before.can_reseed(from, to) and is_severed(before, after, from, to)
  }
}

spec fn is_cut_above(before: Stream, after: Stream, to: Int) -> Bool {
  any from, patch in before.patches {
    after.has_patch(patch.id) and is_severed(before, after, from, to)
  }
}

// Water ran between these old positions. The lower patch remains, and no longer gets that water.
spec fn is_severed(before: Stream, after: Stream, from: Int, to: Int) -> Bool {
  before.flows(from, to) and any new_to, lower in after.patches {
    lower.id == before.patches[to].id and every new_from, upper in after.patches {
      upper.id != before.patches[from].id or not after.flows(new_from, new_to)
    }
  }
}

fn lost_above(before: Stream, after: Stream, to: Size) -> List<Size> {
  require to < before.patches.size
  claim every from: Size { result.has(from) == is_severed(before, after, from, to) }

  new_to = after.position_of(before.patches[to].id) else return []
  kept = Set.of(after.above(new_to).map(from => after.patches[from].id))
  prove every at, patch in after.patches {
    kept.has(patch.id) == after.flows(at, new_to)
      and (patch.id != before.patches[to].id or at == new_to)
  }

  prove every id: Int {
    if kept.has(id) {
      any at, patch in after.patches { patch.id == id and after.flows(at, new_to) }
    }
  }

  before.above(to).filter(from => not kept.has(before.patches[from].id))
}
