// Keeps track of which seconds of delay have had their credit deducted, so that a repair that staff
// haven't confirmed can put off the others without winning these back. It goes by kiosks and not by
// faults, which overlap and can be split.
import ./delays { Rate }
import ./money { Aed, Price }
import ./spans { Second, Span, all_time, covers }

// One kiosk's seconds of delay.
pub data KioskDelay {
  kiosk: Text,
  late: List<Span>,              // If claimed repairs hold.
  late_if_rejected: List<Span>,  // Going by confirmed repairs alone.
  deducted: List<Span>,
}

spec fn is_charged(delay: KioskDelay, second: Int) -> Bool {
  covers(delay.late, second)
    or (covers(delay.deducted, second) and covers(delay.late_if_rejected, second))
}

// The deducted seconds that nothing from staff has cleared.
fn KioskDelay.kept(self) -> List<Span> { spans.common(@deducted, @late_if_rejected) }

// The credit that approvals should have deducted in all.
fn KioskDelay.due(self, rates: [Rate]) -> Aed {
  claim result.units
    == rates.sum(rate => {
      range_list(rate.during.start, rate.during.end).count(second => is_charged(self, second))
        * rate.per_hour.units
    }) / 3600

  delays.rounded(delays.worth(@late + @kept(), rates))
}

// Claiming repairs for delay that has been deducted takes nothing off what's due.
pub proof fn claims_win_nothing_back(delay: KioskDelay, still_late: List<Span>, rates: [Rate]) {
  require every second: Int {
    if covers(delay.late, second) != covers(still_late, second) {
      covers(delay.deducted, second) and covers(delay.late_if_rejected, second)
    }
  }

  claim KioskDelay { ..delay, late: still_late }.due(rates) == delay.due(rates)
}

pub data Ledger { kiosks: List<KioskDelay>, rates: List<Rate> }

pub fn Ledger.due(self) -> Aed { @kiosks.sum(delay => delay.due(@rates)) }

// Earlier builds only kept the `total` that was deducted, so any of it that the ledger doesn't
// explain is taken to have been for the oldest delay.
pub fn Ledger.fill_in_unrecorded(edit self, total: Aed) {
  @top_up(@kiosks.map(delay => copy delay.late_if_rejected), total)
}

// Records an approval that leaves `total` deducted in all.
pub fn Ledger.record_approval(edit self, total: Aed) {
  before = @kiosks.map(delay => copy delay.deducted)
  for edit delay in @kiosks { delay.deducted = delay.kept() }

  @top_up(@kiosks.map(delay => copy delay.late), total)

  // Credit that staff have cleared is still deducted for as long as we don't give it back.
  @top_up(before, total)
}

// Counts the oldest of the offered seconds as deducted, until the credit for all that are comes to
// `total`. There's a list of them for each kiosk.
fn Ledger.top_up(edit self, offered: [List<Span>], total: Aed) {
  var offers = List<Offer>()
  for index, delay in @kiosks {
    more = spans.without(offered[index], delay.deducted)
    offers.push(Offer {
      worth_before: delays.worth(delay.deducted, @rates),
      more: priced(more, @rates),
    })
  }

  too_new = Span { start: find_cutoff(offers, total), end: all_time.end }
  for index, edit delay in @kiosks {
    delay.deducted = spans.merged(delay.deducted + spans.without(offered[index], [too_new]))
  }
}

// What one kiosk's deducted seconds are worth, and the others that could be added to them.
data Offer { worth_before: Int, more: List<PricedDelay> }

// A piece of delay that's all at one rate.
data PricedDelay { during: Span, per_hour: Price }

fn priced(late: [Span], rates: [Rate]) -> List<PricedDelay> {
  var pieces = List<PricedDelay>()
  for span in late {
    for rate in rates {
      during = Span {
        start: max(span.start, rate.during.start),
        end: min(span.end, rate.during.end),
      }

      if during.start < during.end { pieces.push(PricedDelay { during, per_hour: rate.per_hour }) }
    }
  }

  pieces
}

fn credit_until(offers: [Offer], cutoff: Second) -> Aed {
  offers.sum(offer => {
    added = offer.more.sum(piece => {
      max(min(piece.during.end, cutoff) - piece.during.start, 0) * piece.per_hour.units
    })

    delays.rounded(offer.worth_before + added)
  })
}

// Returns the first time by which the credit comes to `total`. If that takes all of it, the cutoff
// also takes in any last seconds that were rounded away.
fn find_cutoff(offers: [Offer], total: Aed) -> Second {
  if credit_until(offers, all_time.end) <= total { return all_time.end }

  var low: Second = all_time.start, high: Second = all_time.end
  while low < high {
    middle = low + (high - low) / 2
    if credit_until(offers, middle) < total { low = middle + 1 } else { high = middle }
  }

  low
}
