// The one species that the map and the columns are narrowed to, if any.
import ./state

var chosen: Int? = none

// A species that has no patches left can't be the filter, since it has no button to switch it off.
pub live species = if state.statuses.any(it => it.species.id == @chosen) { @chosen } else { none }

pub fn toggle(id: Int) {
  @chosen = if @species == id { none } else { id }
}

pub fn shows(id: Int) -> Bool { @species is none or @species == id }

// Drops the filter if it would hide this species.
pub fn make_room_for(id: Int) {
  if @chosen != id { @chosen = none }
}
