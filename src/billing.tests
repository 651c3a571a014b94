fn line(kind: Kind, item_id: Int, amount: Price) -> Line { Line { kind, item_id, amount } }

fn fault(status: Status, repeat_of: Int? = none) -> Labor {
  Labor { labor_price: 200, status, repeat_of }
}

fn fitting(fault_status: Status, verdict: Verdict?) -> BilledPart {
  BilledPart { price: 900, verdict, fault_status }
}

test "each line is told why it was cut" {
  records = Records {
    call_out_fees: Map.of_pairs([(1, Price(150)), (2, Price(150)), (3, Price(150))]),
    stays: Map.of_pairs([(1, 1), (2, 2), (3, 3)]),
    labor: Map.of_pairs([
      (1, fault(:repaired)),
      (2, fault(:repaired, repeat_of: 1)),
      (3, fault(:awaiting_confirmation)),
      (4, fault(:canceled)),
    ]),
    fittings: Map.of_pairs([
      (1, fitting(:repaired, :confirmed)),
      (2, fitting(:repaired, :confirmed)),
      (3, fitting(:repaired, :confirmed)),
      (4, fitting(:canceled, :rejected)),
      (5, fitting(:open, :rejected)),
      (6, fitting(:repaired, none)),
      (7, fitting(:open, none)),
    ]),
    under_warranty: Set.of([2, 3]),
    paid: [line(:call_out, 3, 150), line(:part, 2, 900)],
  }

  cases: List<(Line, Outcome, Price)> = [
    (line(:call_out, 1, 150), :accepted, 150),
    (line(:call_out, 1, 150), :billed_twice, 0),
    (line(:call_out, 2, 150.01), :over_price, 150),
    (line(:call_out, 3, 150), :already_paid, 0),
    (line(:call_out, 4, 150), :unknown, 0),
    (line(:labor, 1, 180), :accepted, 180),
    (line(:labor, 2, 200), :repeat, 0),
    (line(:labor, 3, 200), :unconfirmed, 0),
    (line(:labor, 4, 200), :canceled, 0),
    (line(:labor, 5, 200), :unknown, 0),
    (line(:part, 1, 950), :over_price, 900),
    (line(:part, 2, 900), :already_paid, 0),
    (line(:part, 2, 900), :billed_twice, 0),
    (line(:part, 3, 900), :under_warranty, 0),
    (line(:part, 4, 900), :canceled, 0),
    (line(:part, 5, 900), :failed_repair, 0),
    (line(:part, 6, 900), :failed_repair, 0),
    (line(:part, 7, 900), :unconfirmed, 0),
    (line(:part, 8, 900), :unknown, 0),
  ]

  expect check_lines(cases.map(each => each.0), records)
    == cases.map(each => Checked { outcome: each.1, approved: each.2 })
}

// `unconfirmed` is the credit that claimed repairs have stopped from accruing, and `held` is the
// part of that which had been deducted.
fn settled(accrued: Aed, deducted: Aed, unconfirmed: Aed = 0, held: Aed = 0) -> Text {
  balance = Balance {
    accrued,
    due: accrued + held,
    accrued_if_rejected: accrued + unconfirmed,
    deducted,
    overpaid_labor: 0,
    overpaid_parts: 0,
  }

  result = settle([Checked { outcome: :accepted, approved: 100 }], balance)
  "{result.payment} after {result.delay_credit}, leaving {result.credit_carried}"
}

expect settled(30, 10) == "80.00 after 20.00, leaving 0.00"
expect settled(130, 10) == "0.00 after 100.00, leaving 20.00"
expect settled(10, 30) == "120.00 after -20.00, leaving 0.00"
expect settled(30, 10, unconfirmed: 50) == "80.00 after 20.00, leaving 0.00"
expect settled(10, 30, unconfirmed: 50) == "100.00 after 0.00, leaving -20.00"
expect settled(10, 30, unconfirmed: 5) == "115.00 after -15.00, leaving -5.00"
expect settled(40, 30, unconfirmed: 50, held: 30) == "60.00 after 40.00, leaving -30.00"
expect settled(140, 30, unconfirmed: 50, held: 30) == "0.00 after 100.00, leaving 10.00"

test "labor is recovered from what the delay credit leaves, or gives back" {
  cases: List<(Aed, Aed, Aed)> = [(150, 0, 0), (60, 70, 0), (30, 100, 0), (0, 110, 20)]
  for (accrued, recovered, payment) in cases {
    balance = Balance {
      accrued,
      due: accrued,
      accrued_if_rejected: accrued,
      deducted: 30,
      overpaid_labor: 110,
      overpaid_parts: 0,
    }

    result = settle([Checked { outcome: :accepted, approved: 100 }], balance)
    expect (result.labor_recovered, result.payment) == (recovered, payment)
  }
}

test "parts are recovered from what the delay credit and the labor leave" {
  balance = Balance {
    accrued: 10,
    due: 10,
    accrued_if_rejected: 10,
    deducted: 0,
    overpaid_labor: 20,
    overpaid_parts: 40,
  }

  cases: List<(Price, Aed, Aed, Aed)> = [(25, 15, 0, 0), (50, 20, 20, 0), (75, 20, 40, 5)]
  for (approved, labor, parts, payment) in cases {
    result = settle([Checked { outcome: :accepted, approved }], balance)
    expect (result.labor_recovered, result.parts_recovered, result.payment)
      == (labor, parts, payment)
  }
}

test "a recovery that's given back covers the delay credit and the labor before it's paid out" {
  cases: List<(Aed, Aed, Aed, Aed)> = [(-4, 9, 0, 0), (-20, 10, 15, 0), (-40, 10, 20, 15)]
  for (overpaid_parts, credit, labor, payment) in cases {
    balance = Balance {
      accrued: 10,
      due: 10,
      accrued_if_rejected: 10,
      deducted: 0,
      overpaid_labor: 20,
      overpaid_parts,
    }

    result = settle([Checked { outcome: :accepted, approved: 5 }], balance)
    expect (result.delay_credit, result.labor_recovered, result.payment) == (credit, labor, payment)
    expect result.parts_recovered == overpaid_parts
  }
}
