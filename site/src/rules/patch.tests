import ./helpers { patch, visit }
import ./months { Month, span }

test "a patch is seeding unless it was treated in time, or found empty" {
  expect ["-", "S", "T", "L", "TE"].map(
    letters => patch(1, letters).is_seeding(2019 + letters.size)
  ) == [true, true, false, true, false]
}

test "a follow-up that's still to come isn't a source, but one that was missed is" {
  expect not patch(1, "T").is_seeding(2021)
  expect patch(1, "T").is_seeding(2022)
  expect patch(1, "S").is_seeding(2021)
}

fn overdue_months(patch: Patch) -> List<Month> {
  Month.all.filter(month => patch.is_overdue(2021, month))
}

test "a follow-up is overdue from the first seeding month, or while it's set aside" {
  expect overdue_months(patch(1, "T")) == span(:july, :december)
  expect overdue_months(patch(1, "L")) == span(:july, :december)
  expect overdue_months(patch(1, "T", seeding: span(:november, :january)))
    == span(:november, :december)
  expect overdue_months(patch(1, "T", seeding: span(:january, :march))) == Month.all
  expect overdue_months(Patch { ..patch(1, "T"), set_aside_in: 2021 }) == Month.all
  expect overdue_months(Patch { ..patch(1, "T"), set_aside_in: 2020 }) == span(:july, :december)
}

test "a patch isn't overdue once it has any visit, or unless it was treated last season" {
  for letters in ["TT", "TE", "TS", "S", "-"] {
    expect overdue_months(Patch { ..patch(1, letters), set_aside_in: 2021 }).is_empty()
  }

  expect ["T-", "TE"].all(letters => not patch(1, letters).is_overdue(2022, :december))
}

test "seed last fell in the last season when plants were left to ripen" {
  expect ["TTT", "LTT", "T-T", "TTS", "TE-"].map(letters => patch(1, letters).last_seeded(2022))
    == [2019, 2020, 2021, 2022, 2019]
}

test "a later treatment doesn't take back seed that fell in January" {
  var winter = patch(1, "T", seeding: span(:november, :january))
  winter.history.visits.push(visit(2021, :treated, month: :march))
  expect not winter.is_seeding(2021)
  winter.history.visits.push(visit(2021, :standing, month: :january))
  expect winter.is_seeding(2021) and winter.last_seeded(2021) == 2021
}
