import tasks

const header = "date,shop,order,event,amount,fee,promised\n"

const every_event = """
  1970-01-02,loom,1,ordered,50,2.50,1970-01-10
  1970-01-03,loom,1,shipped,,,
  ,,,,,,
  1970-01-09,loom,1,delivered,,,
  1970-01-04,loom,1,refunded,1.25,,
  1970-01-04,loom,1,disputed,,,
  1970-01-04,loom,1,dispute_won,,,
  1970-01-04,loom,1,dispute_lost,,,
  1970-01-05,loom,p,paid_out,20,,
  1970-01-06,loom,p,payout_returned,,,
  1970-01-07,loom,r,repaid,0.50,,
  """

test "every kind of event is read" {
  history = History.parse(header + every_event)
  expect history.events[0] == Event {
    day: 1,
    shop: "loom",
    order: "1",
    kind: :ordered(Order { amount: 50, fee: 2.5, promised: 9 }),
  }

  expect history.events[1..].map(event => event.kind) == [
    :updated(:shipped),
    :updated(:delivered),
    :updated(:refunded(1.25)),
    :updated(:disputed),
    :updated(:dispute_won),
    :updated(:dispute_lost(none)),
    :transferred(:paid_out(20)),
    :transferred(:payout_returned),
    :transferred(:repaid(0.5)),
  ]
  expect history.lines == [2, 3, 5, 6, 7, 8, 9, 10, 11, 12]
}

test "spaces at either end of a name are ignored, and the rest of it is kept" {
  name = each("elm", "Elm", "old  elm", "\telm\t", "elm\u{a0}")
  cell = " ".repeat(each(0..3)) + name + " ".repeat(each(0..3))
  event = History.parse(header + "2027-01-01,{cell},\"{cell}\",shipped,,,").events[0]
  expect event.shop == name and event.order == name
}

expect History.parse(header).events.is_empty()

expect History.parse(each("", "not a history")) fails BadRow {
  line: 1,
  message: "the header has no column called date",
}

fn complaint(row: Str) -> Text {
  _ = History.parse(header + row) catch e { return "{e}" }
  "nothing"
}

test "a bad row is refused with its line" {
  expect complaint("2027-01-01,loom,1,ordered,,,") == "line 2: an order needs an amount"
  expect complaint(
    each(
      "2027-01-01,loom,1,ordered,-5,,",
      "2027-01-01,loom,1,ordered,5.001,,",
      "2027-01-01,loom,1,ordered,1000000000.01,,",
      "2027-01-01,loom,1,ordered,5,,9999-12-31",
      "2027-02-30,loom,1,ordered,5,,",
      "1969-12-31,loom,1,ordered,5,,",
      "2027-01-01,,1,ordered,5,,",
      "2027-01-01,loom,  ,ordered,5,,",
      "2027-01-01,loom,1,lost,,,",
      "2027-01-01,loom,1,shipped,5,,",
      "2027-01-01,loom,1,refunded,5,1,",
      "2027-01-01,loom,1,shipped",
    )
  ).contains("line 2")
}

test "a payout, a return or a repayment has just the cells that it needs" {
  expect complaint("2027-01-01,loom,p,paid_out,,,") == "line 2: a payout needs an amount"
  expect complaint("2027-01-01,loom,r,repaid,,,") == "line 2: a repayment needs an amount"
  expect complaint("2027-01-01,loom,p,payout_returned,5,,").ends_with("a repayment has an amount")

  event = each("paid_out,5", "payout_returned,", "repaid,5")
  expect complaint("2027-01-01,loom,p,{event},{each("0,", ",2027-01-02")}")
    == "line 2: only an order has a fee or a promised date"
  expect complaint("2027-01-01,loom,,{event},,").contains("line 2")
}

test "only a payout can be for more than a sale can, and nothing can be negative" {
  expect complaint("2027-01-01,loom,p,paid_out,1000000000.01,,") == "nothing"
  expect complaint("2027-01-01,loom,p,paid_out,-0.01,,") == "amount: can't be negative, on line 2"

  event = each("ordered", "refunded", "dispute_lost", "repaid")
  expect complaint("2027-01-01,loom,1,{event},1000000000,,") == "nothing"
  expect complaint("2027-01-01,loom,1,{event},{each("-0.01", "1000000000.01")},,")
    == "amount: must be 0 to 1000000000, on line 2"
}

// Changes one byte of a valid history, or cuts it off there.
test "damaged input is read or refused, without a panic or a hang" (position: u16, new_byte: u8?) {
  var input = copy (header + every_event).bytes
  index = Int(position) % input.size
  if new_byte is some(byte) { input[index] = byte } else { input.truncate(index) }
  _ = tasks.isolated(limits: tasks.Limits { cpu: :total(1s), memory: 1 << 28 }, () => {
    History.parse(input.utf8_lossy()).events.size catch _ { 0 }
  })
}
