import ../rules/months { span }

test "for any seeding months, the crew is sent just while some of the year's seed can be stopped" {
  for bits in 1..4096 {
    seeding: Seeding = Month.all.filter(month => (bits >> Int(month)) % 2 == 1)
    for month in Month.all {
      said = when_to_go(seeding, month)
      to_come = span(month, :december).filter(later => seeding.has(later))
      expect (said == "Too late for this season's seed") == to_come.is_empty()
      next = to_come.first() else continue
      expect said
        == if has_seeded_by(seeding, month) {
          "Seeding has begun: go soon"
        } else {
          "Go before {next.label}"
        }
    }
  }
}
