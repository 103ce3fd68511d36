// Reads a history from CSV.
import csv
import ../earnings { Event, EventKind }
import ./sale { Order }
import ./units { Amount, HistoryDay, Money, PayoutAmount }

// `lines` has the line on which each event starts.
pub type History { pub readonly events: List<Event>, pub readonly lines: List<Size> }

pub data BadRow { line: Size, message: Text }

pub BadRow is Shown {
  fn text(self) -> Text { "line {@line}: {@message}" }
}

type Name = Text where not it.is_blank(), "can't be blank"

type EventName =
  | ordered
  | shipped
  | delivered
  | refunded
  | disputed
  | dispute_won
  | dispute_lost
  | paid_out
  | payout_returned
  | repaid

data Row {
  date: HistoryDay,
  shop: Name,
  order: Name,
  event: EventName,
  amount: Money?,  // its range depends on the event
  fee: Amount?,
  promised: HistoryDay?,
}

Row is csv.Csv

pub fn History.parse(text: Str) -> History fails BadRow | csv.ParseError | csv.RecordError {
  var history = History { events: [], lines: [] }
  var reader = csv.named_reader(text, ',')
  if csv.column_names<Row>().first_where(name => not reader.names.has(name)) is some(missing) {
    fail BadRow { line: 1, message: "the header has no column called {missing}" }
  }

  while reader.next() {
    // This is how a spreadsheet saves a blank row.
    if reader.row.all(cell => cell.is_empty()) { continue }

    row = reader.decode<Row>()
    kind = row.kind(reader.line)
    history.events.push(Event {
      day: row.date,
      shop: row.shop.trim_chars(" "),
      order: row.order.trim_chars(" "),
      kind,
    })

    history.lines.push(reader.line)
  }

  history
}

// A cell that its event has no use for is refused, since it may be money that would go uncounted.
fn Row.kind(self, line: Size) -> EventKind {
  if @event is not :ordered and (@fee is not none or @promised is not none) {
    fail BadRow { line, message: "only an order has a fee or a promised date" }
  }

  if @event is not :ordered | :refunded | :dispute_lost | :paid_out | :repaid
      and @amount is not none {
    fail BadRow {
      line,
      message: "only an order, a refund, a lost dispute, a payout or a repayment has an amount",
    }
  }

  match @event {
    :ordered => {
      amount = @limited_amount(line) else fail BadRow { line, message: "an order needs an amount" }
      :ordered(Order { amount, fee: @fee else 0, promised: @promised })
    }
    :shipped => :updated(:shipped)
    :delivered => :updated(:delivered)
    :refunded => :updated(:refunded(@limited_amount(line)))
    :disputed => :updated(:disputed)
    :dispute_won => :updated(:dispute_won)
    :dispute_lost => :updated(:dispute_lost(@limited_amount(line)))
    :paid_out => {
      cell = @amount else fail BadRow { line, message: "a payout needs an amount" }
      amount = PayoutAmount.of(cell)
        else fail csv.RecordError { column: "amount", line, message: "can't be negative" }
      :transferred(:paid_out(amount))
    }
    :payout_returned => :transferred(:payout_returned)
    :repaid => {
      amount = @limited_amount(line)
        else fail BadRow { line, message: "a repayment needs an amount" }
      :transferred(:repaid(amount))
    }
  }
}

// Every amount but a payout's has a sale's limit.
fn Row.limited_amount(self, line: Size) -> Amount? {
  Amount.of(try @amount)
    else fail csv.RecordError { column: "amount", line, message: "must be 0 to 1000000000" }
}
