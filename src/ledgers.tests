fn span(start: Second, end: Second) -> Span { Span { start, end } }

fn all_late(late: List<Span>) -> KioskDelay {
  KioskDelay { kiosk: "K-1", late, late_if_rejected: late, deducted: [] }
}

// Returns the seconds that count as deducted once an approval has taken `total`.
fn deducted_by(total: Aed, kiosks: List<KioskDelay>, rates: List<Rate>) -> List<List<Span>> {
  var ledger = Ledger { kiosks, rates }
  ledger.record_approval(total)
  ledger.kiosks.map(delay => copy delay.deducted)
}

test "a second whose credit was partly deducted counts, in every kiosk that was late in it" {
  kiosks = [all_late([span(0, 10), span(20, 40)]), all_late([span(25, 40)])]
  rates = [
    Rate { during: span(0, 5), per_hour: 7200 },
    Rate { during: span(5, 40), per_hour: 3600 },
  ]
  expect deducted_by(0, kiosks, rates) == [[], []]
  expect deducted_by(2.01, kiosks, rates) == [[span(0, 2)], []]
  expect deducted_by(20, kiosks, rates) == [[span(0, 10), span(20, 25)], []]
  expect deducted_by(21, kiosks, rates) == [[span(0, 10), span(20, 26)], [span(25, 26)]]
}

test "an approval that covers all the credit covers the seconds that were rounded away" {
  rates = [Rate { during: span(0, 100), per_hour: 10 }]
  expect deducted_by(0.01, [all_late([span(0, 7)])], rates) == [[span(0, 7)]]
}
