// Closing a season, and reopening one.
part of board

// From here on, a patch that had no visit in the old season has skipped it.
pub fn Board.close_season(edit self, next_hours: Hours) {
  claim identical(@stream, old @stream)
  claim @keeps_hours_of(old self)
  claim if succeeds { @season == old @season + 1 and @hours == next_hours }

  @season = Year.of(@season + 1) else fail Refusal.no_such_season
  @closed_hours.push(@hours)
  @hours = next_hours
}

// Goes back a season, for one that was closed by mistake.
pub fn Board.reopen_season(edit self) {
  claim identical(@stream, old @stream)
  claim @keeps_hours_of(old self)

  earlier = Year.of(@season - 1) else fail Refusal.no_such_season
  if not @stream.patches.all(patch => has_sound_history(patch.history, earlier, @next_id)) {
    fail Refusal.season_has_records
  }

  @season = earlier
  @hours = @closed_hours.pop() else @hours
}
