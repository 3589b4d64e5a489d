fn finds(search: Str, priority: Str, area: Int, state: Str) -> Bool {
  var alarm = filters.Record()
  alarm["priority"] = :text(priority)
  alarm["area"] = :int(area)
  alarm["state"] = :text(state)
  parse(search).matches(alarm) else panic("the search names only these fields")
}

test "both forms find the same alarms" {
  search = each(
    "priority high, area 3, unacknowledged",
    " Unacknowledged,AREA  3 , priority High",
    `priority = "high" and area = 3 and state = "unacknowledged"`,
  )

  expect finds(search, "high", 3, "unacknowledged")
  expect not finds(search, "low", 3, "unacknowledged")
  expect not finds(search, "high", 4, "unacknowledged")
  expect not finds(search, "high", 3, "shelved")
}

test "terms about the same thing are alternatives" {
  area = each(2..=5)
  expect finds("area 3, shelved, area 4", "low", area, "shelved") == (3 <= area <= 4)
}

test "a search that can't mean what it seems to is refused" {
  search = each(
    "",
    "priority hihg",
    "area three",
    "area 3,",
    `not (area = 3 or state = "unacked")`,
    `"urgent" = priority`,
    `state in ("cleared", "gone")`,
    `priority >= "high"`,
    "priority = 1",
  )

  expect parse(search) fails error.Error { status: 400, .. }
}
