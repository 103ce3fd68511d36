import ./statement { Release }

test "a reserve that ends says what is still held from each sale" {
  notice = Notice { told_on: 0, change: :ends, percent: 7.5, applies_from: 1, reasons: [] }
  expect announcement(notice)
    == "The reserve ends, leaving the standard 7.5%, for sales from 1970-01-02."
}

test "the calendar has one row for each day" {
  releases = ["mug", "jug"].map(order => Release { day: 0, order, amount: 600 })
  expect calendar_rows(Calendar { releases, unshipped: 0, disputed: 0 })
    == [["1970-01-01", "1,200.00", "mug, jug"]]
}
