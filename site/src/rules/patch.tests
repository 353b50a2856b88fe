import ./helpers { patch }

test "a patch is seeding unless it was treated in time, or found empty" {
  expect ["-", "S", "T", "L", "TE"].map(
    letters => patch(1, letters).is_seeding(2019 + letters.size)
  ) == [true, true, false, true, false]
}

test "a follow-up that's still to come isn't a source, but one that was missed is" {
  expect not patch(1, "T").is_seeding(2021)
  expect patch(1, "T").is_seeding(2022)
  expect patch(1, "S").is_seeding(2021)
}

test "seed last fell in the last season when plants were left to ripen" {
  expect ["TTT", "LTT", "T-T", "TTS", "TE-"].map(letters => patch(1, letters).last_seeded(2022))
    == [2019, 2020, 2021, 2022, 2019]
}
