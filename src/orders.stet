// Works out the amounts that an order leaves unstated.
import ./documents { Order, OrderLine }
import ./number { Number, Rounding }

// Lines are rounded as the client's invoices are, so one for just what was ordered fits exactly.
pub fn completed(take order: Order, rounding: Rounding) -> Order {
  for edit line in order.lines {
    if line.amount is none and line.quantity is some(quantity) and line.price is some(price) {
      line.amount = quantity.scaled(price.amount, price.per, rounding).plus(line.adjustments)
    }
  }

  if order.value is none { order.value = total_of(order.lines)?.plus(order.adjustments) }
  order
}

fn total_of(lines: [OrderLine]) -> Number? {
  var sum = Number(0)
  for line in lines { sum = sum.plus(try line.amount) }
  sum
}
