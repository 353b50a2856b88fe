import ./helpers { seasons, visit }

// The stage in the last of these seasons, after a steward has tried to clear the patch.
fn stage_after_sign_off(letters: Str, needed: RunLength = 3) -> Stage {
  var history = seasons(letters)
  now = 2019 + letters.size
  _ = history.sign_off(now, needed)
  history.stage(now, needed)
}

test "a patch moves through the four stages" {
  expect ["-", "T", "TE", "TEE", "TEEE"].map(letters => stage_after_sign_off(letters))
    == [:found, :treated, :watching, :watching, :cleared]
}

test "a skipped inspection doesn't count, and the run starts again" {
  expect stage_after_sign_off("TEE-") == :watching
  expect stage_after_sign_off("TEE-EE") == :watching
  expect stage_after_sign_off("TEE-EEE") == :cleared
}

test "a season hasn't been skipped until it's over" {
  expect seasons("TEE").current_run(2023) == 2
  expect seasons("TEE").current_run(2024) == 0
}

test "several inspections in a season count once" {
  var history = seasons("TE")
  history.visits += [visit(2021, :empty, month: :june), visit(2021, :empty, month: :july)]
  expect history.current_run(2021) == 1 and not history.sign_off(2021, 2)
}

test "a season with any plants in it isn't empty" (month: Month) {
  var history = seasons("TEE")
  history.visits.push(visit(2022, :treated, month: month))
  expect history.current_run(2022) == 0 and history.stage(2022, 2) == :treated
}

expect stage_after_sign_off("E", needed: 1) == :found

test "the last sighting of a season decides it, in whatever order they were entered" {
  var history = seasons("-")
  history.visits = [visit(2020, :standing, month: :august), visit(2020, :treated, month: :may)]
  expect history.season(2020) == :standing
  history.visits.push(visit(2020, :treated, month: :august))
  expect history.season(2020) == :treated(:august)
}

test "a cleared patch stays cleared without visits, until plants come back" {
  var history = seasons("TEE")
  expect history.stage(2022, 2) == :watching
  expect history.sign_off(2022, 2) and history.stage(2030, 2) == :cleared
  history.visits.push(visit(2030, :standing))
  expect history.stage(2030, 2) == :found

  // The old sign-off doesn't cover a new run.
  history.visits += [visit(2031, :empty), visit(2032, :empty)]
  expect history.stage(2032, 2) == :watching
}

test "asking for a longer run puts a cleared patch back under watch" {
  var history = seasons("TEE")
  expect history.sign_off(2022, 2) and history.stage(2022, 3) == :watching
}

test "clearing agrees with a search of the seasons' letters" (picks: List<u8>, length: u8) {
  needed = Int(length % 4) + 1
  letters = "T"
    + picks[..min(picks.size, 20)].map(pick => ["E", "E", "E", "-", "T", "S"][pick % 6]).join("")
  since_plants = letters.replace("S", "T").cut_last('T').1 else ""
  expect (stage_after_sign_off(letters, needed: needed) == :cleared)
    == since_plants.contains("E".repeat(needed))
}
