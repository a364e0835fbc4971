fn read(text: Str) -> Text? { Period.read(text).map(period => "{period}") }

test "a period has an end or a length, and an offset from UTC" {
  expected = "2027-01-07T01:00:00.000Z/2027-01-07T01:30:00.000Z"
  expect read("2027-01-07T02:00:00+01:00/30m") == expected
  expect read("2027-01-07T01:00:00Z/2027-01-07T01:30:00Z") == expected
}

test "a period that's incomplete, backward or in no time zone is refused" {
  text = each(
    "",
    "2027-01-07T01:00:00Z",
    "2027-01-07T01:00:00Z/",
    "2027-01-07T01:00:00Z/-5m",
    "2027-01-07T01:00:00Z/2027-01-07T00:00:00Z",
    "2027-01-07T01:00:00/30m",
  )
  expect read(text) is none
}
