fn head(id: Int, at: Duration, warranty_days: Days) -> Fitted {
  Fitted { id, kiosk_id: 1, part: "HEAD", repaired_at: Moment.epoch() + at, warranty_days }
}

fn covered_ids(history: [Fitted]) -> List<Int> { covered(history).keys() }

test "a warranty includes its last instant, and a free replacement starts its own" {
  history = [head(1, 0h, 1), head(2, 24h, 1), head(3, 48h, 1), head(4, 72h + 1us, 1)]
  expect covered_ids(history) == [2, 3]
}

test "a long warranty outlasts a later, shorter one" {
  expect covered_ids([head(3, 0h, 3650), head(2, 1h, 0), head(1, 24h * 3650, 0)]) == [2, 1]
}

test "a warranty of no days covers only a later fitting at the same instant" {
  expect covered_ids([head(1, 0h, 0), head(2, 0h, 0), head(3, 1us, 0)]) == [2]
}

test "a warranty covers no other part and no other kiosk" {
  history = [
    head(1, 0h, 9),
    Fitted { ..head(2, 1h, 9), part: "ROLLER" },
    Fitted { ..head(3, 2h, 9), kiosk_id: 2 },
  ]
  expect covered_ids(history).is_empty() and covered_ids([]).is_empty()
}
