// Puts a statement into words for the maker.
import earnings { Action, Calendar, Day, Money, Notice, Percent, Reason, Sale, Statement }
import printf
import unicode

pub fn text(statement: Statement, lists_orders: Bool = false) -> Text {
  var text = heading(statement)
  text += section("Payouts on their way", on_their_way_rows(statement), [:left, :left, :right])
  text += section("Payouts to expect", expected_rows(statement), [:left, :right])
  text += section("Reserve notices", notice_rows(statement.notices))
  text += section(
    "Notices to expect, if open orders ship in time and nothing more is sold",
    notice_rows(statement.outlook),
  )
  text += section("Release calendar", calendar_rows(statement.calendar), [:left, :right])
  text += section(
    "To free money sooner, on {statement.as_of + 1}",
    statement.actions.map(action => action_row(action, statement)),
    [:left, :right],
  )
  if lists_orders {
    text += section("Orders", order_rows(statement), [:left, :left] + [unicode.Align.right; 6])
    text += section("Payouts and repayments", transfer_rows(statement), [:left, :left, :right])
  }

  text
}

fn heading(statement: Statement) -> Text {
  balance = statement.balance
  "{printf.replace_control_chars(statement.shop)}, at the end of {statement.as_of}\n"
    + "  {money(balance.sold)} sold: {money(balance.released)} released, "
    + "{money(balance.held)} held, {money(balance.refunded)} refunded, "
    + "{money(balance.fees)} in fees.\n"
    + funds_line(statement)
    + "  The reserve on a sale the next day is {percent(statement.reserve_percent)}.\n"
}

fn funds_line(statement: Statement) -> Text {
  has_schedule = statement.expected_payouts is not none
  if not has_schedule and statement.payouts.is_empty() and statement.repayments.is_empty() {
    return ""
  }

  balance = statement.balance
  "  {money(balance.available)} available, {money(balance.owed)} owed, "
    + "{money(balance.paid_out)} paid out, {money(balance.repaid)} repaid.\n"
}

// A section with no rows is left out.
fn section(title: Str, rows: [List<Text>], alignments: [unicode.Align] = []) -> Text {
  if rows.is_empty() { return "" }

  var text = "\n{title}\n"
  for line in unicode.format_table(rows, alignments).lines() { text += "  {line}\n" }
  text
}

fn on_their_way_rows(statement: Statement) -> List<List<Text>> {
  var rows = List<List<Text>>()
  for payout in statement.payouts {
    if payout.is_on_its_way(statement.as_of) and payout.arrives_on is some(day) {
      rows.push([payout.id, "{payout.day}", money(payout.amount), "arrives {day}"])
    }
  }

  rows
}

fn expected_rows(statement: Statement) -> List<List<Text>> {
  var rows = List<List<Text>>()
  for payout in statement.expected_payouts else [] {
    rows.push(["{payout.day}", money(payout.amount), "arrives {payout.arrives_on}"])
  }

  if statement.left_over is some(left) {
    if left > 0 {
      rows.push(["no date", money(left), "left, under the minimum"])
    }

    if left < 0 { rows.push(["no date", money(-left), "still owed"]) }
  }

  rows
}

fn notice_rows(notices: [Notice]) -> List<List<Text>> {
  var rows = List<List<Text>>()
  for notice in notices {
    rows.push(["{notice.told_on}", announcement(notice)])
    for reason in notice.reasons { rows.push(["", explanation(reason)]) }
  }

  rows
}

fn announcement(notice: Notice) -> Text {
  share = percent(notice.percent)
  change = match notice.change {
    :starts => "starts at {share}"
    :grows => "grows to {share}"
    :shrinks => "shrinks to {share}"
    :continues => "continues at {share}"
    :ends => if notice.percent == 0 { "ends" } else { "ends, leaving the standard {share}," }
  }

  "The reserve {change} for sales from {notice.applies_from}."
}

fn explanation(reason: Reason) -> Text {
  match reason {
    :sudden_growth(growth) => "Sales jumped to {money(growth.sold)} in {days(growth.days)}, "
      + "from a usual {money(growth.usual)}."
    :new_shop(sales) => "Sales reached {money(sales.sold)} in {days(sales.days)}, in a new shop."
    :late_shipping(lateness) => "{lateness.late} of {lateness.due.with_noun("order", "orders")} "
      + "due in the last {days(lateness.days)} didn't ship in time."
    :growth_settled => "Sales have settled."
    :shipping_recovered => "Late orders are back under the limit."
    :base_changed(base) => "The standard reserve changed from {percent(base.from_percent)} "
      + "to {percent(base.to_percent)}."
  }
}

fn calendar_rows(calendar: Calendar) -> List<List<Text>> {
  var rows = List<List<Text>>()
  for releases in calendar.releases.chunks_by(release => release.day) {
    total: Money = releases.sum(release => release.amount)
    rows.push([
      "{releases[0].day}",
      money(total),
      releases.map(release => release.order).join(", "),
    ])
  }

  if calendar.unshipped > 0 {
    rows.push(["no date", money(calendar.unshipped), "not shipped yet"])
  }

  if calendar.disputed > 0 {
    rows.push(["no date", money(calendar.disputed), "in dispute"])
  }

  rows
}

fn action_row(action: Action, statement: Statement) -> List<Text> {
  // An action is for the day after the statement, when an order that's due then is still in time.
  claim if action.step is :ship | :ship_and_win_dispute {
    statement.orders.get(action.order) is some(sale)
      and result[0].starts_with(
        if sale.ship_by > statement.as_of {
          "Ship {action.order} (due "
        } else {
          "Ship {action.order} (was due "
        }
      )
  }

  ship_by = statement.orders[action.order].ship_by
  deadline = if ship_by > statement.as_of { "due {ship_by}" } else { "was due {ship_by}" }
  step = match action.step {
    :ship => "Ship {action.order} ({deadline})"
    :confirm_delivery => "Confirm delivery of {action.order}"
    :win_dispute => "Win the dispute over {action.order}"
    :ship_and_win_dispute => "Ship {action.order} ({deadline}) and win its dispute"
  }

  gain = if action.instead_of is some(day) { ", not {day}" } else { "" }
  [step, money(action.amount), "on {action.released_on}{gain}"]
}

fn order_rows(statement: Statement) -> List<List<Text>> {
  // Nothing is added to the status of an order whose promised date hasn't passed.
  claim result.size == statement.orders.size + 1
  claim every at, entry in statement.orders.entry_list() {
    result[at + 1].first() == entry.key
      and if entry.value.promised is some(promised) and statement.as_of <= promised {
        result[at + 1].last() == progress(entry.value)
      }
  }

  var rows: List<List<Text>> = [
    ["order", "date", "sold", "reserve", "released", "held", "refunded", "fee", "status"],
  ]
  for order, sale in statement.orders {
    rows.push([
      order,
      "{sale.sold_on}",
      money(sale.amount),
      percent(sale.reserve_percent),
      money(sale.released),
      money(sale.held),
      money(sale.refunded),
      money(sale.fee),
      status(sale, statement.as_of),
    ])
  }

  rows
}

// A return has a row of its own, on the day that it happened.
fn transfer_rows(statement: Statement) -> List<List<Text>> {
  var rows = List<List<Text>>()
  for it in statement.payouts { rows.push([it.id, "{it.day}", money(it.amount), "paid out"]) }
  for it in statement.payouts {
    if it.returned_on is some(day) { rows.push([it.id, "{day}", money(it.amount), "returned"]) }
  }

  for it in statement.repayments { rows.push([it.id, "{it.day}", money(it.amount), "repaid"]) }

  // Every year has four digits, so dates sort as text.
  rows.sorted_by(row => row[1][..])
}

fn status(sale: Sale, day: Day) -> Text {
  if sale.is_late(day) { "{progress(sale)}, late" } else { progress(sale) }
}

fn progress(sale: Sale) -> Text {
  if sale.is_disputed {
    "disputed"
  } else if sale.canceled_on is not none {
    "refunded"
  } else if sale.delivered_on is not none {
    "delivered"
  } else if sale.shipped_on is not none {
    "shipped"
  } else {
    "due {sale.ship_by}"
  }
}

fn money(amount: Money) -> Text { amount.text().with_commas() }

fn percent(share: Percent) -> Text { "{share.text().without_trailing_zeros()}%" }

fn days(count: Int) -> Text { count.with_noun("day", "days") }
