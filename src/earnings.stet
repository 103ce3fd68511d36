// The library's entry point, which replays a marketplace's history into a statement for each shop.
import ./rules { Rules }
import ./sale { Order, Refusal, Update }
import ./shop { Shop }
import ./statement { Statement }
import ./units { HistoryDay }

// An order's id only has to be unique within its shop.
pub data Event { day: HistoryDay, shop: Text, order: Text, kind: EventKind }

pub type EventKind = ordered(Order) | updated(Update)

// `index` is the event's position in the list that was given.
pub data RefusedEvent { index: Size, refusal: Refusal }

// Returns each shop's statement at the end of `as_of`, in order of name. Later events are left out.
//
// The events needn't be sorted. Within a day, orders come first, and the rest keep their order.
pub fn replay(rules: Rules, events: [Event], as_of: HistoryDay) -> List<Statement> {
  var shops = Map<Text, Shop>()
  for index in replay_order(events) {
    event = events[index]
    if event.day > as_of { break }

    edit shop = shops.get_or_insert_by(event.shop, () => Shop(rules, event.day))
    apply(event, edit shop) catch refusal { fail RefusedEvent { index, refusal } }
  }

  var statements = List<Statement>()
  for name, edit shop in shops {
    shop.advance_to(as_of + 1)
    statements.push(Statement(name, shop))
  }

  statements.sort_by(statement => statement.shop[..])
  statements
}

fn replay_order(events: [Event]) -> List<Size> {
  var indexes = List<Size>.filled_by(events.size, index => index)
  indexes.sort_by(index => (events[index].day, events[index].kind is :updated(_)))
  indexes
}

fn apply(event: Event, edit shop: Shop) {
  shop.advance_to(event.day)
  match event.kind {
    :ordered(order) => shop.sell(event.order, order)
    :updated(update) => shop.update(event.order, update)
  }
}
