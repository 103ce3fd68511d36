expect share_of(100, 30) == 30
expect share_of(0.99, 50) == 0.49
expect share_of(10, 7.5) == 0.75
expect share_of(1_000_000_000, 100) == 1_000_000_000

expect Day.read("2028-02-28")?.plus(2).text() == "2028-03-01"
expect Day.read("2027-02-29") is none

test "a day reads back as it's written" (day: HistoryDay) { expect Day.read("{day}") == day }

test "a history's days end with the year 8999" {
  last = Day.read("8999-12-31") else panic("that's a date")
  expect HistoryDay.of(last) is not none and HistoryDay.of(last + 1) is none
}
