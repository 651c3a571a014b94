// Amounts are dirhams, exact to the fils.
pub type Aed = Decimal(2)

// A price in the contract, or on a line of an invoice.
pub type Price = Aed where 0 <= it <= 1_000_000
