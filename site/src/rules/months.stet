// The months of a season, and when in them a patch sets seed. A season is a calendar year.
import json { Json }

pub table Month | label: Str  | short: Str {
  january       | "January"   | "Jan"
  february      | "February"  | "Feb"
  march         | "March"     | "Mar"
  april         | "April"     | "Apr"
  may           | "May"       | "May"
  june          | "June"      | "Jun"
  july          | "July"      | "Jul"
  august        | "August"    | "Aug"
  september     | "September" | "Sep"
  october       | "October"   | "Oct"
  november      | "November"  | "Nov"
  december      | "December"  | "Dec"
}

pub Month is Json

pub type Seeding = List<Month> where it.size >= 1, "needs at least one month"

// The months in which a weed can be seen.
pub type Growing = List<Month> where it.size >= 1, "needs at least one month"

pub fn Month.previous(self) -> Month { Month.all[(Int(self) + 11) % 12] }

pub fn Month.next(self) -> Month { Month.all[(Int(self) + 1) % 12] }

// The months from `first` to `last`, which may run over the new year.
pub fn span(first: Month, last: Month) -> Seeding {
  var months: List<Month> = [first], month = first
  while month != last {
    month = month.next()
    months.push(month)
  }

  months
}

// The month in which a season's seed starts to fall. Seed that falls from November to January is
// one crop, which starts in November.
pub fn onset(seeding: [Month]) -> Month {
  claim starts_crop(seeding, result) or result == :january
  claim every month: Month {
    if starts_crop(seeding, month) { starts_crop(seeding, result) and Int(result) <= Int(month) }
  }

  Month.all.first_where(month => seeding.has(month) and not seeding.has(month.previous()))
    else Month.january
}

// A run of seeding months begins in this one.
pub spec fn starts_crop(seeding: [Month], month: Month) -> Bool {
  seeding.has(month) and every other in seeding { (Int(other) + 1) % 12 != Int(month) }
}

// Seed is falling in this month, or a crop started earlier in the year.
pub spec fn is_too_late(seeding: [Month], month: Month) -> Bool {
  any seeds in seeding {
    seeds == month or (Int(seeds) < Int(month) and starts_crop(seeding, seeds))
  }
}

// Whether plants that are still standing in this month may have dropped seed.
pub fn has_seeded_by(seeding: Seeding, month: Month) -> Bool {
  claim result == is_too_late(seeding, month)

  // The harm would be to call a treatment in time when seed had been falling before it. Only the
  // end of a crop from last year, which runs from December into January, is let off.
  claim if not (seeding.has(:december) and seeding.has(:january)) {
    result == any seeds in seeding { Int(seeds) <= Int(month) }
  }

  seeding.has(month) or Int(month) >= Int(onset(seeding))
}

// Whether any month is early enough for a treatment. None is, if a crop starts in January.
pub fn can_be_beaten(seeding: Seeding) -> Bool {
  Month.all.any(month => not has_seeded_by(seeding, month))
}

// Writes the months as runs, such as "Apr, Jul–Sep".
pub fn describe(months: [Month]) -> Text {
  if Month.all.all(month => months.has(month)) { return "all year" }

  var runs = List<Text>()
  for first in Month.all {
    if not months.has(first) or months.has(first.previous()) { continue }
    var last = first
    while months.has(last.next()) { last = last.next() }
    runs.push(if last == first { "{first.short}" } else { "{first.short}–{last.short}" })
  }

  runs.join(", ")
}
