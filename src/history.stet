// Reads a history from CSV.
import csv
import ../earnings { Event, EventKind }
import ./sale { Order }
import ./units { Amount, HistoryDay }

// `lines` has the line on which each event starts.
pub type History { pub readonly events: List<Event>, pub readonly lines: List<Size> }

pub data BadRow { line: Size, message: Text }

pub BadRow is Shown {
  fn text(self) -> Text { "line {@line}: {@message}" }
}

type Name = Text where not it.is_blank(), "can't be blank"

type EventName = ordered | shipped | delivered | refunded | disputed | dispute_won | dispute_lost

data Row {
  date: HistoryDay,
  shop: Name,
  order: Name,
  event: EventName,
  amount: Amount?,
  fee: Amount?,
  promised: HistoryDay?,
}

Row is csv.Csv

pub fn History.parse(text: Str) -> History fails BadRow | csv.ParseError | csv.RecordError {
  var history = History { events: [], lines: [] }
  var reader = csv.named_reader(text, ',')
  if csv.column_names<Row>().first_where(name => not reader.names.has(name)) is some(missing) {
    fail BadRow { line: 1, message: "the header has no column called {missing}" }
  }

  while reader.next() {
    // This is how a spreadsheet saves a blank row.
    if reader.row.all(cell => cell.is_empty()) { continue }

    row = reader.decode<Row>()
    kind = row.kind(reader.line)
    history.events.push(Event {
      day: row.date,
      shop: row.shop.trim_chars(" "),
      order: row.order.trim_chars(" "),
      kind,
    })

    history.lines.push(reader.line)
  }

  history
}

// A cell that its event has no use for is refused, since it may be money that would go uncounted.
fn Row.kind(self, line: Size) -> EventKind {
  if @event is not :ordered and (@fee is not none or @promised is not none) {
    fail BadRow { line, message: "only an order has a fee or a promised date" }
  }

  if @event is not :ordered | :refunded | :dispute_lost and @amount is not none {
    fail BadRow { line, message: "only an order, a refund or a lost dispute has an amount" }
  }

  match @event {
    :ordered => {
      amount = @amount else fail BadRow { line, message: "an order needs an amount" }
      :ordered(Order { amount, fee: @fee else 0, promised: @promised })
    }
    :shipped => :updated(:shipped)
    :delivered => :updated(:delivered)
    :refunded => :updated(:refunded(@amount))
    :disputed => :updated(:disputed)
    :dispute_won => :updated(:dispute_won)
    :dispute_lost => :updated(:dispute_lost(@amount))
  }
}
