// The weeds that a board knows about, and the figures that its plans rest on.
import json { Json }
import ./history { RunLength }
import ./months { Growing, Month, Seeding, span }

pub const longest_name = 60
pub const usual_growing: Growing = span(:april, :october)

pub type Name = Text where 1 <= it.char_count() <= longest_name, "Use 1 to 60 characters."
pub type SeedLife = Int where 1 <= it <= 100, "Use whole years, from 1 to 100."
pub type Rate = Int where 1 <= it <= 1000, "Use whole hours, from 1 to 1,000."

pub data Species {
  key id: Int,
  name: Name,
  seeding: Seeding,     // What a new patch starts with.
  seed_life: SeedLife,  // The years that buried seed may last.
  empty_seasons: RunLength,
  rate: Rate,                    // The hours that a first treatment of 100 m² takes.
  growing: Growing = Month.all,  // The default is for boards that were saved without any.
}

pub Species is Json

fn entry(
  id: Int,
  name: Name,
  seeding: Seeding,
  life: SeedLife,
  run: RunLength,
  rate: Rate,
) -> Species {
  Species { id, name, seeding, seed_life: life, empty_seasons: run, rate, growing: usual_growing }
}

// Rough figures for a temperate northern streambank, which stewards are expected to adjust.
pub fn starting_species() -> List<Species> {
  [
    entry(1, "Himalayan balsam", span(:july, :october), 2, 2, 4),
    entry(2, "Garlic mustard", span(:june, :august), 7, 3, 6),
    entry(3, "Japanese knotweed", span(:september, :october), 4, 3, 20),
    entry(4, "Japanese stiltgrass", span(:september, :november), 5, 3, 3),
    entry(5, "Purple loosestrife", span(:august, :october), 5, 3, 8),
    entry(6, "Giant hogweed", span(:july, :september), 7, 3, 12),
  ]
}
