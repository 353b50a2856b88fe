import ./helpers { patch, visit }
import ./months { span }

test "a patch is seeding unless it was treated in time, or found empty" {
  expect ["-", "S", "T", "L", "TE"].map(
    letters => patch(1, letters).is_seeding(2019 + letters.size)
  ) == [true, true, false, true, false]
}

test "a follow-up that's still to come isn't a source, but one that was missed is" {
  expect not patch(1, "T").is_seeding(2021)
  expect patch(1, "T").is_seeding(2022)
  expect patch(1, "S").is_seeding(2021)
}

test "seed last fell in the last season when plants were left to ripen" {
  expect ["TTT", "LTT", "T-T", "TTS", "TE-"].map(letters => patch(1, letters).last_seeded(2022))
    == [2019, 2020, 2021, 2022, 2019]
}

test "a later treatment doesn't take back seed that fell in January" {
  var winter = patch(1, "T", seeding: span(:november, :january))
  winter.history.visits.push(visit(2021, :treated, month: :march))
  expect not winter.is_seeding(2021)
  winter.history.visits.push(visit(2021, :standing, month: :january))
  expect winter.is_seeding(2021) and winter.last_seeded(2021) == 2021
}
