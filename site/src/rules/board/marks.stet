// What a steward decides about a patch without visiting it.
part of board

pub fn Board.mark_cleared(edit self, id: Int) {
  claim keeps_records(@stream, old @stream) and keeps_promises(@stream, old @stream)
  claim @keeps_hours_of(old self)
  claim succeeds
    == any patch in old @stream.patches { patch.id == id and (old self).may_clear(patch) }
  claim if fails { identical(self, old self) }
  claim every patch in @stream.patches {
    every kind in @species {
      if succeeds and patch.id == id and kind.id == patch.species {
        patch.history.stage(@season, kind.empty_seasons) == :cleared
      }
    }
  }

  at = @position_of(id)
  var history = copy @stream.patches[at].history
  needed = @species_of(@stream.patches[at]).empty_seasons
  if not history.sign_off(@season, needed) { fail Refusal.run_too_short }
  @stream.set_history(at, history)
}

pub fn Board.watch_again(edit self, id: Int) {
  claim keeps_records(@stream, old @stream) and keeps_promises(@stream, old @stream)
  claim @keeps_hours_of(old self)

  at = @position_of(id)
  @stream.set_history(at, History { ..@stream.patches[at].history, signed_off: none })
}

// Setting a patch aside takes back this season's promise.
pub fn Board.set_aside(edit self, id: Int, is_aside: Bool) {
  claim keeps_records(@stream, old @stream)
  claim @keeps_hours_of(old self)
  claim every place, was in old @stream.patches {
    every year: Year {
      @stream.patches[place].is_promised(year)
        == (was.is_promised(year) and not (is_aside and was.id == id and year == @season))
    }
  }

  at = @position_of(id)
  if is_aside { @stream.set_promise(at, @season, false) }
  @stream.set_aside(at, if is_aside { some(@season) } else { none })
}

// Makes this season's promise, which brings the patch back if it's set aside, or takes it back.
pub fn Board.promise(edit self, id: Int, is_promised: Bool) {
  claim succeeds == (old @stream).has_patch(id)
  claim keeps_records(@stream, old @stream)
  claim @keeps_hours_of(old self)
  claim every place, was in old @stream.patches {
    patch = @stream.patches[place]
    is_brought_back = is_promised and was.id == id and was.set_aside_in == @season
    patch.set_aside_in == (if is_brought_back { none } else { was.set_aside_in })
      and every year: Year {
        patch.is_promised(year)
          == if was.id == id and year == @season { is_promised } else { was.is_promised(year) }
      }
  }

  // The harm would be for work that's only promised to pass for work that's been done.
  claim every place, was in old @stream.patches {
    @stream.patches[place].history == was.history
      and @stage_of(@stream.patches[place]) == (old self).stage_of(was)
  }

  at = @position_of(id)
  if is_promised and @stream.patches[at].set_aside_in == @season { @stream.set_aside(at, none) }
  @stream.set_promise(at, @season, is_promised)
}

// The mark is taken off on the patch's form.
pub fn Board.allow_parts(edit self, id: Int) {
  claim @keeps_hours_of(old self)
  claim @stream.patches.size == old @stream.patches.size
  claim every place, was in old @stream.patches {
    @stream.patches[place] == Patch { ..was, allows_parts: was.allows_parts or was.id == id }
  }

  @stream.allow_parts(@position_of(id))
}

// The rest is for the claims above.

spec fn Board.may_clear(self, patch: Patch) -> Bool {
  any kind in @species {
    kind.id == patch.species and patch.history.may_be_cleared(@season, kind.empty_seasons)
  }
}

// Every patch has the details, links and visits that it had.
spec fn keeps_records(stream: Stream, before: Stream) -> Bool {
  stream.patches.size == before.patches.size and every at, patch in stream.patches {
    was = before.patches[at]
    history = History { ..was.history, signed_off: patch.history.signed_off }
    patch
      == Patch { ..was, history, set_aside_in: patch.set_aside_in, promised_in: patch.promised_in }
  }
}

spec fn keeps_promises(stream: Stream, before: Stream) -> Bool {
  every at, was in before.patches { stream.patches[at].promised_in == was.promised_in }
}
