test "a treatment is in time only before the first seeding month" {
  summer = span(:july, :september)
  expect Month.all.filter(month => not has_seeded_by(summer, month)) == span(:january, :june)
}

test "seed that falls over the new year is one crop" {
  winter = span(:november, :january)
  expect onset(winter) == :november
  expect Month.all.filter(month => not has_seeded_by(winter, month)) == span(:february, :october)
}

test "a plant that seeds all year is never caught in time" {
  expect Month.all.all(month => has_seeded_by(Month.all, month))
}

expect describe([:september, :april, :july, :august]) == "Apr, Jul–Sep"
expect describe(span(:november, :january)) == "Nov–Jan"
expect describe(span(:march, :february)) == "all year"
