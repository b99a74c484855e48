// Amounts of money, exact to the cent. The ranges keep every total far from overflowing.

pub type Usd = Decimal(2)

// One gift, refund or payment.
pub type Amount = Usd where 0 < it <= 1_000_000_000

// Cash on hand, which is negative if the committee is overdrawn.
pub type Balance = Usd where -10_000_000_000_000_000 <= it <= 10_000_000_000_000_000

// Claims use this, so that a slip in Balance's range can't change them too.
pub spec fn is_balance(cents: Int) -> Bool {
  -1_000_000_000_000_000_000 <= cents <= 1_000_000_000_000_000_000
}

pub fn read_amount(text: Str) -> Amount? { Amount.of(try read_plain(text)) }

pub fn read_balance(text: Str) -> Balance? { Balance.of(try read_plain(text)) }

// Usd.read also takes exponents, which would turn a slip such as 1e5 into a large sum.
fn read_plain(text: Str) -> Usd? {
  if text.bytes.all(c => c is '0'..='9' | '.' | '-') { Usd.read(text) } else { none }
}
