import tasks

const header = "date,shop,order,event,amount,fee,promised\n"

const every_event = """
  1970-01-02,loom,1,ordered,50,2.50,1970-01-10
  1970-01-03,loom,1,shipped,,,
  ,,,,,,
  1970-01-09,loom,1,delivered,,,
  1970-01-04,loom,1,refunded,1.25,,
  1970-01-04,loom,1,disputed,,,
  1970-01-04,loom,1,dispute_won,,,
  1970-01-04,loom,1,dispute_lost,,,
  """

test "every kind of event is read" {
  history = History.parse(header + every_event)
  expect history.events[0] == Event {
    day: 1,
    shop: "loom",
    order: "1",
    kind: :ordered(Order { amount: 50, fee: 2.5, promised: 9 }),
  }

  expect history.events[1..].map(event => event.kind) == [
    :updated(:shipped),
    :updated(:delivered),
    :updated(:refunded(1.25)),
    :updated(:disputed),
    :updated(:dispute_won),
    :updated(:dispute_lost(none)),
  ]
  expect history.lines == [2, 3, 5, 6, 7, 8, 9]
}

test "spaces at either end of a name are ignored, and the rest of it is kept" {
  name = each("elm", "Elm", "old  elm", "\telm\t", "elm\u{a0}")
  cell = " ".repeat(each(0..3)) + name + " ".repeat(each(0..3))
  event = History.parse(header + "2027-01-01,{cell},\"{cell}\",shipped,,,").events[0]
  expect event.shop == name and event.order == name
}

expect History.parse(header).events.is_empty()

expect History.parse(each("", "not a history")) fails BadRow {
  line: 1,
  message: "the header has no column called date",
}

fn complaint(row: Str) -> Text {
  _ = History.parse(header + row) catch e { return "{e}" }
  "nothing"
}

test "a bad row is refused with its line" {
  expect complaint("2027-01-01,loom,1,ordered,,,") == "line 2: an order needs an amount"
  expect complaint(
    each(
      "2027-01-01,loom,1,ordered,-5,,",
      "2027-01-01,loom,1,ordered,5.001,,",
      "2027-01-01,loom,1,ordered,1000000000.01,,",
      "2027-01-01,loom,1,ordered,5,,9999-12-31",
      "2027-02-30,loom,1,ordered,5,,",
      "1969-12-31,loom,1,ordered,5,,",
      "2027-01-01,,1,ordered,5,,",
      "2027-01-01,loom,  ,ordered,5,,",
      "2027-01-01,loom,1,lost,,,",
      "2027-01-01,loom,1,shipped,5,,",
      "2027-01-01,loom,1,refunded,5,1,",
      "2027-01-01,loom,1,shipped",
    )
  ).contains("line 2")
}

// Changes one byte of a valid history, or cuts it off there.
test "damaged input is read or refused, without a panic or a hang" (position: u16, new_byte: u8?) {
  var input = copy (header + every_event).bytes
  index = Int(position) % input.size
  if new_byte is some(byte) { input[index] = byte } else { input.truncate(index) }
  _ = tasks.isolated(limits: tasks.Limits { cpu: :total(1s), memory: 1 << 28 }, () => {
    History.parse(input.utf8_lossy()).events.size catch _ { 0 }
  })
}
