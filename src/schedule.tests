fn arrival_of(date: Str, bank_days: Int) -> Text {
  day = Day.read(date) else panic("that's a date")
  "{arrival(day, Schedule { weekdays: [:monday], minimum: 0, bank_days })}"
}

// 2026-03-06 is a Friday.
expect arrival_of("2026-03-02", 4) == "2026-03-06"
expect arrival_of("2026-03-02", 5) == "2026-03-09"
expect arrival_of(each("2026-03-06", "2026-03-07", "2026-03-08"), 1) == "2026-03-09"
expect arrival_of(each("2026-03-06", "2026-03-07", "2026-03-08"), 5) == "2026-03-13"
expect arrival_of("2026-03-07", 0) == "2026-03-07"
expect arrival_of("8999-12-31", 36_500).starts_with("9139-")
