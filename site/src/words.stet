// Sentences that more than one view shows.
import ./rules/board { Refusal }
import ./rules/forecast { Commitment }
import ./rules/history { FindingKind, Season }
import ./rules/months { describe }
import ./rules/survey { Status }

// What's wrong with a form's entries.
pub data Problem { message: Text }

pub fn Problem.new(message: Str) -> Problem { Problem { message } }

pub fn hours(count: Int) -> Text { "{count.with_commas()} h" }

pub fn area(square_meters: Int) -> Text { "{square_meters.with_commas()} m²" }

pub fn part_of(part: Int, whole: Int) -> Text { "{part.with_commas()} of {area(whole)}" }

pub fn patches(count: Int) -> Text { count.with_noun("patch", "patches") }

pub fn seasons(count: Int) -> Text { count.with_noun("season", "seasons") }

// Lists up to `most` names. If there are more, it gives the first and counts the rest.
pub fn names(all: [Text], most: Int = 2) -> Text {
  last = all.last() else return ""
  if all.size == 1 { return last }
  if all.size > most { return "{all[0]} and {all.size - 1} others" }
  "{all[..all.size - 1].join(", ")} and {last}"
}

pub fn season_result(season: Season, is_open: Bool) -> Text {
  match season {
    :skipped => if is_open { "no visit yet" } else { "skipped" }
    :empty => "inspected, empty"
    :treated(month) => "treated in {month.label}"
    :standing => "plants left standing"
  }
}

pub fn run_progress(status: Status) -> Text {
  needed = status.species.empty_seasons
  "{status.seasons_counted()} of {needed.with_noun("empty season", "empty seasons")}"
}

pub fn buried_seed(status: Status, now: Int) -> Text {
  if status.seed_until < now { return "Buried seed should be spent" }
  "Buried seed may last to {status.seed_until}"
}

pub fn commitment(ahead: Commitment, now: Int) -> Text {
  span = ahead.hours.size
  caution = if ahead.is_open_ended {
    " It will take longer until upstream is treated."
  } else if ahead.is_never_in_time {
    " It may take longer, since plants here or upstream seed from January, before any treatment."
  } else {
    ""
  }

  assumed = if ahead.is_unfinished {
    " This assumes that it's finished in {now + 1}, before it sets seed."
  } else {
    ""
  }

  "{hours(ahead.hours.sum())} over {seasons(span)}, through {now + span}.{assumed}{caution}"
}

pub fn explain(refusal: Refusal) -> Text {
  match refusal {
    :gone => "That has been removed, perhaps in another tab."
    :changed_elsewhere =>
      "This was changed in another tab. Cancel, and open it again to see what's new."
    :name_taken => "That name is already in use. Choose another."
    :makes_a_loop => "Those links would run in a loop, and water can't flow back upstream."
    :found_in_the_future => "A patch can't be found in a season that hasn't begun."
    :found_after_visit(year) => "It has a visit in {year}, so it was found by then."
    :visit_out_of_range => "A visit has to be between the season the patch was found and this one."
    :outside_growing_months(growing) =>
      "An empty inspection can only be logged in this species' growing months, {describe(growing)}."
    :part_too_large =>
      "That would cover the whole patch. If it's finished, choose \"{FindingKind.treated.label}\"."
    :run_too_short => "It hasn't had its run of empty seasons."
    :species_in_use => "Some patches are of this species. Change or remove those first."
    :last_species => "A board needs at least one species."
    :season_has_records => "This season has records in it. Remove those first."
    :no_such_season => "The calendar doesn't go that far."
  }
}

expect names(["Ash", "Elm", "Oak"]) == "Ash and 2 others"
expect names(["Ash", "Elm", "Oak"], most: 3) == "Ash, Elm and Oak"
