// Amounts of money, exact to the cent. The ranges keep every total far from overflowing.

pub type Usd = Decimal(2)

// One gift, refund or payment.
pub type Amount = Usd where 0 < it <= 1_000_000_000
