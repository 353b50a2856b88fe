// What's open over the page: a patch's sheet, a form, or a form over a sheet.
import ./rules/history { Finding }
import ./state

pub type Form =
  | visit(patch: Int, finding: Finding)
  | new_patch
  | edit_patch(Int)
  | new_species
  | edit_species(Int)
  | close_season(Int)
  | new_board
  | rename
  | backups
  | finder

pub var form: Form? = none

// The id of the patch whose sheet is open.
pub var sheet: Int? = none

live is_sheet_stale = @sheet is some(id) and state.board.patch(id) is none

live is_form_stale = match @form {
  some(:visit(id, _)) | some(:edit_patch(id)) => state.board.patch(id) is none
  some(:edit_species(id)) => not state.board.species.any(kind => kind.id == id)
  some(:close_season(season)) => season != state.season
  else => false
}

// Another tab may remove what's open here, or close the season first.
task close_what_has_gone {
  restart on @is_sheet_stale, @is_form_stale

  if @is_sheet_stale { close_sheet() }
  if @is_form_stale { close() }
}

pub fn open(next: Form) { @form = next }

pub fn close() { @form = none }

pub fn open_sheet(id: Int) { @sheet = id }

pub fn close_sheet() { @sheet = none }
