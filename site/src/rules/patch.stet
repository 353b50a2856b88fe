// A patch of one weed, and the seed that it sheds.
import json { Json }
import ./history { History, Year }
import ./months { Seeding, has_seeded_by }
import ./species { Name }

pub type Area = Int where 1 <= it <= 1_000_000, "Use whole square meters, from 1 to 1,000,000."

pub data Patch {
  key id: Int,
  name: Name,
  species: Int,
  area: Area,
  seeding: Seeding,
  downstream: List<Int> = [],  // The ids of the patches that water runs to next.
  notes: Text = "",
  history: History,
  set_aside_in: Year? = none,  // A season whose plan leaves this patch out.
}

pub Patch is Json

// Whether the patch may have set seed in a season that's over. If nobody came, any plants that were
// last seen there are taken to have grown back.
pub fn Patch.seeded_in(self, year: Int) -> Bool {
  match @history.season(year) {
    :standing => true
    :treated(month) => has_seeded_by(@seeding, month)
    :empty => false
    :skipped => @history.last_known(year).had_plants()
  }
}

// Whether the patch is a source of seed in the open season. One that was treated last season isn't
// counted while its follow-up is still to come.
pub fn Patch.is_seeding(self, now: Year) -> Bool {
  awaits_follow_up = @history.season(now) == :skipped and @history.season(now - 1) is :treated(_)
  not awaits_follow_up and @seeded_in(now)
}

// Whether it will set seed in the open season unless someone treats it.
pub fn Patch.is_left_to_seed(self, now: Year) -> Bool {
  @is_seeding(now) and @history.season(now) is not :treated(_)
}

// The last season up to `year` in which it may have set seed. The plants that were first found came
// from seed, so that's never earlier than the season before.
pub fn Patch.last_seeded(self, year: Int) -> Int {
  for earlier in reverse @history.found_in..=year {
    if @seeded_in(earlier) { return earlier }
  }

  @history.found_in - 1
}
