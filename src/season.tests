test "a time is read with any offset, and written with Z" {
  sent = each(
    "2090-10-01T00:00:00Z",
    "2090-10-01T00:00:00.000Z",
    "2090-09-30T20:00:00-04:00",
    "2090-10-01T05:30:00.0+05:30",
  )

  expect Time.read(sent).map(time => "{time}") == "2090-10-01T00:00:00Z"
}

test "a time that isn't a whole second of the years 0 to 9999 is refused" {
  expect Time.read(
    each(
      "",
      "2090-10-01",
      "2090-10-01T00:00:00",
      "2090-02-30T00:00:00Z",
      "2090-10-01T00:00:00.5Z",
      "2090-10-01T00:00:00.0000000001Z",
      "0000-01-01T00:00:00+00:01",
      "9999-12-31T23:59:59-00:01",
    )
  ) is none
}

test "every time reads back" (time: Time) { expect Time.read("{time}") == time }
