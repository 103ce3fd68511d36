// Why an event can't have happened, whether it's about an order, a payout or a repayment.
pub table Refusal    | message: Str {
  duplicate_order    | "the shop already has an order with that id"
  unknown_order      | "the shop has no order with that id by that date"
  fee_too_large      | "the fee is more than the sale"
  promised_too_early | "the promised date is before the sale"
  refund_too_large   | "that would refund more than the buyer paid"
  already_disputed   | "the order already has an open dispute"
  not_disputed       | "the order has no open dispute"
  duplicate_transfer | "the shop already has a payout or a repayment with that id"
  zero_transfer      | "a payout or a repayment can't be for 0"
  payout_too_large   | "that would pay out more than is available"
  unknown_payout     | "the shop has no payout with that id by that date"
  already_returned   | "the payout has already been returned"
}
