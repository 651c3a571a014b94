// A slow, plain model of the rules in README.md and NOTES.md. It keeps the paperwork just as it was
// entered, in any order, and works everything else out from that. It calls none of the server's
// code.
//
// Times are whole hours. Paperwork is entered a moment after the hour `now` begins.
import ./money { Aed }
import ./terms { Terms }

pub data Trouble { kiosk: Text, component: Text, symptom: Text }

pub data Fault {
  id: Int,
  trouble: Trouble,
  priced_in: Int,  // The hour of the report that opened it.
  reports: List<Int>,
  final_start: Int? = none,  // Where its clock started when it was closed.
  rejected: List<Int> = [],
  repaired: Int? = none,
  canceled: Int? = none,
}

pub data Fitting { id: Int, code: Text }
pub data Work { fault_id: Int, repaired: Int?, parts: List<Fitting> = [] }

pub data Visit {
  id: Int,
  arrived: Int,
  left: Int,
  priced_in: Int,  // The hour of arrival that it was first logged with.
  work: List<Work>,
  is_final: Bool = false,  // Its fee was paid, or one of its repairs was rejected.
}

pub data Denial { id: Int, kiosk: Text, start: Int, end: Int? }
pub data Version { set_in: Int, terms: Terms }
pub data Part { set_in: Int, code: Text, component: Text, price: Int, warranty_days: Int }

pub data Line { kind: Text, item_id: Int, amount: Int }
pub data Paid { line: Line, approved: Aed }

// For each kiosk and hour, a number of seconds from the start of that hour.
pub type Delay = Map<(Text, Int), Int>

pub data Logbook {
  now: Int,
  versions: List<Version>,
  price_list: List<Part> = [],  // Every version of each part.
  faults: List<Fault> = [],
  visits: List<Visit> = [],
  denials: List<Denial> = [],
  paid: List<Paid> = [],
  deducted: Aed = 0,
  deducted_for: Delay = Map(),
  parts_recovered: List<Aed> = [],  // By each approval.
  paid_out: Aed = 0,                // The total of every payment.
}

pub fn Logbook.terms_at(self, hour: Int) -> Terms {
  (@versions.last_where(version => version.set_in < hour) else @versions[0]).terms
}

pub fn Logbook.part_at(self, code: Str, hour: Int) -> Part? {
  versions = @price_list.filter(part => part.code == code)
  versions.last_where(part => part.set_in < hour) else versions.first()
}

pub fn Logbook.fault(self, id: Int) -> edit Fault? { @faults.first_where(fault => fault.id == id) }
pub fn Logbook.visit(self, id: Int) -> edit Visit? { @visits.first_where(visit => visit.id == id) }

pub fn Fault.closed(self) -> Int? { @repaired else @canceled }

pub fn Fault.start(self) -> Int {
  @final_start else @reports.min() else panic("a fault has a report")
}

pub fn Fault.last_seen(self) -> Int {
  (@reports + @rejected).max() else panic("a fault has a report")
}

// Returns the id of the known fault that a report is about.
pub fn Logbook.joined_by(self, trouble: Trouble, hour: Int) -> Int? {
  @faults.first_where(fault => {
    is_over = fault.repaired is some(repaired) and repaired <= hour
    fault.trouble == trouble and fault.canceled is none and not is_over
  })?.id
}

pub fn Logbook.guarantee_end(self, fault: Fault) -> Int? {
  fault.repaired.map(hour => hour + 24 * @terms_at(fault.priced_in).guarantee_days)
}

pub fn Logbook.guarantees(self, fault: Fault, trouble: Trouble, hour: Int) -> Bool {
  fault.trouble == trouble
    and fault.repaired is some(start)
    and @guarantee_end(fault) is some(end)
    and start <= hour <= end
}

// A canceled fault stays as it was, whatever is entered after it.
pub fn Logbook.is_repeat(self, fault: Fault) -> Bool {
  @faults.any(other => {
    (fault.canceled is none or other.id < fault.id)
      and fault.reports.any(hour => @guarantees(other, fault.trouble, hour))
  })
}

fn Logbook.repairs(self, fault: Fault) -> List<Int> {
  all_work = @visits.flat_map(visit => visit.work.filter(work => work.fault_id == fault.id))
  all_work.filter_map(work => work.repaired)
}

// Returns the hour of the repair that awaits confirmation.
pub fn Logbook.claimed(self, fault: Fault) -> Int? {
  if fault.closed() is not none { return none }

  latest = try @repairs(fault).max()
  if fault.last_seen() < latest { latest } else { none }
}

// Returns the hours of the repairs that staff may confirm though the fault has come back since.
pub fn Logbook.overtaken(self, fault: Fault) -> List<Int> {
  if fault.closed() is not none { return [] }

  fault.reports
    .filter_map(reported => @repairs(fault).filter(hour => hour <= reported).max())
    .filter(hour => not fault.rejected.has(hour))
}

// Closes a fault at a visit's repair. Any reports since then become the next fault.
pub fn Logbook.confirm(edit self, id: Int, visit_id: Int, hour: Int) {
  edit fault = @fault(id) else panic("only a known fault is confirmed")
  whole = copy fault
  fault.repaired = hour
  fault.final_start = fault.start()
  fault.reports.retain(reported => reported < hour)
  fault.rejected.retain(rejected => rejected < hour)

  reports = whole.reports.filter(reported => reported >= hour)
  came_back = reports.min() else return
  next_id = @faults.size + 1
  @faults.push(Fault {
    id: next_id,
    trouble: whole.trouble,
    priced_in: came_back,
    reports,
    rejected: whole.rejected.filter(rejected => rejected > hour),
  })

  for edit visit in @visits {
    if visit.id == visit_id or visit.left <= came_back { continue }
    for edit work in visit.work {
      if work.fault_id == id { work.fault_id = next_id }
    }
  }
}

pub fn Logbook.is_confirmed(self, work: Work) -> Bool {
  work.repaired is not none
    and @fault(work.fault_id) is some(fault)
    and fault.repaired == work.repaired
}

// Returns why the work's confirmation can't be taken back, if it can't.
pub fn Logbook.unconfirm_refusal(self, work: Work) -> Text? {
  fault = @fault(work.fault_id) else panic("work is on a known fault")
  if not @is_confirmed(work) { return "not_confirmed" }
  if @faults.any(other => other.trouble == fault.trouble and other.id > fault.id) {
    return "came_back"
  }

  for paid in @paid {
    Line { kind, item_id, .. } = paid.line
    if kind == "labor" and item_id == fault.id { return "repair_paid" }
    if kind == "part" and work.parts.any(part => part.id == item_id) { return "repair_paid" }
  }

  none
}

// Returns why the work can't be struck from its visit, if it can't.
pub fn Logbook.strike_refusal(self, visit: Visit, work: Work) -> Text? {
  fault = @fault(work.fault_id) else panic("work is on a known fault")
  is_rejected = work.repaired is some(hour) and fault.rejected.has(hour)
  if is_rejected or @is_confirmed(work) { return "work_decided" }
  if visit.work.size == 1 { "only_work" } else { none }
}

pub fn Logbook.status(self, fault: Fault) -> Text {
  if fault.repaired is not none { return "repaired" }
  if fault.canceled is not none { return "canceled" }
  if @claimed(fault) is none { "open" } else { "awaiting_confirmation" }
}

// Returns the ids of the visits that have an instant in common with a technician's time.
pub fn Logbook.visits_during(self, on_site: Visit) -> List<Int> {
  @visits
    .filter(other => on_site.arrived <= other.left and other.arrived <= on_site.left)
    .map(other => other.id)
}

pub fn Logbook.allows(self, visit: Visit, work: Work) -> Bool {
  fault = @fault(work.fault_id) else return false
  is_listed = @visits.any(other => other.work.any(each => each.fault_id == fault.id))
  if fault.canceled is not none and is_listed { return false }

  if work.repaired is some(hour) {
    return fault.closed() is none
      and fault.reports.any(reported => reported < hour)
      and visit.arrived <= hour <= visit.left
      and work.parts.all(fitting => {
        @part_at(fitting.code, hour)?.component == fault.trouble.component
          and work.parts.count(other => other.code == fitting.code) == 1
      })
  }

  fault.reports.any(reported => reported < visit.left)
    and visit.arrived <= (fault.closed() else @now)
    and work.parts.is_empty()
}

pub data Fitted { id: Int, part: Part, kiosk: Text, hour: Int, is_confirmed: Bool }

pub fn Logbook.fitted(self) -> List<Fitted> {
  var found = List<Fitted>()
  for work in @visits.flat_map(visit => copy visit.work) {
    hour = work.repaired else continue
    fault = @fault(work.fault_id) else panic("work is on a known fault")
    for fitting in work.parts {
      part = @part_at(fitting.code, hour) else panic("only a listed part is fitted")
      is_confirmed = fault.repaired == hour
      found.push(Fitted { id: fitting.id, part, kiosk: fault.trouble.kiosk, hour, is_confirmed })
    }
  }

  found
}

fn Fitted.covers(self, later: Fitted) -> Bool {
  @kiosk == later.kiosk
    and @part.code == later.part.code
    and (@hour, @id) < (later.hour, later.id)
    and later.hour <= @hour + 24 * @part.warranty_days
}

fn Logbook.is_under_warranty(self, fitting_id: Int) -> Bool {
  confirmed = @fitted().filter(each => each.is_confirmed)
  confirmed.any(later => later.id == fitting_id and confirmed.any(each => each.covers(later)))
}

pub fn Logbook.paid_under_warranty(self) -> List<Paid> {
  @paid.filter(paid => paid.line.kind == "part" and @is_under_warranty(paid.line.item_id))
}

pub data Totals { hours_down: Int = 0, late_hours: List<Int> = [], credit: Aed = 0 }

// Lives through the kiosk's history an hour at a time, with one stopwatch for each trouble.
pub fn Logbook.totals(self, kiosk: Str) -> Totals {
  faults = @faults.filter(fault => fault.trouble.kiosk == kiosk and fault.canceled is none)
  ends = faults.map(fault => fault.repaired else @claimed(fault) else @now)
  denials = @denials.filter(denial => denial.kiosk == kiosk)
  var totals = Totals {}, stopwatches = Map<Trouble, Int>()
  for hour in 0..@now {
    is_denied = denials.any(denial => denial.start <= hour < (denial.end else @now))
    var is_down = false, is_late = false
    for index, fault in faults {
      start = fault.start()
      if not (start <= hour < ends[index]) { continue }

      is_down = true
      edit used = stopwatches.get_or_insert(fault.trouble, 0)
      if hour == start and not @is_repeat(fault) { used = 0 }
      if is_denied { continue }

      if used >= @terms_at(fault.priced_in).repair_hours { is_late = true }
      used += 1
    }

    totals.hours_down += Int(is_down)
    if is_late {
      totals.late_hours.push(hour)
      totals.credit += @rate_in(hour)
    }
  }

  totals
}

// Terms that are set in an hour's first second give the rate for all of it.
fn Logbook.rate_in(self, hour: Int) -> Aed { @terms_at(hour + 1).delay_credit_per_hour }

// Returns the logbook as it would be if the contractor had claimed no repairs but the confirmed
// ones.
pub fn Logbook.without_claims(self) -> Logbook { Logbook { ..copy self, visits: [] } }

fn Logbook.kiosks(self) -> List<Text> {
  Set.of(@faults.map(fault => copy fault.trouble.kiosk)).keys()
}

fn Logbook.delay(self) -> Delay {
  var delay: Delay = Map()
  for kiosk in @kiosks() {
    for hour in @totals(kiosk).late_hours { delay[(kiosk, hour)] = 3600 }
  }

  delay
}

fn Logbook.credit_for(self, delay: Delay) -> Aed {
  var by_kiosk = Map<Text, Int>()
  for (kiosk, hour), seconds in delay {
    by_kiosk.get_or_insert(kiosk, 0) += seconds * @rate_in(hour).units
  }

  by_kiosk.values().sum(exact => Aed.units(exact / 3600))
}

// Adds to `delay` what `more` has before a second of an hour.
fn joined(take delay: Delay, more: Delay, before: (Int, Int)) -> Delay {
  for (kiosk, hour), seconds in more {
    if hour > before.0 { continue }
    edit kept = delay.get_or_insert((kiosk, hour), 0)
    kept = max(kept, if hour < before.0 { seconds } else { min(seconds, before.1) })
  }

  delay
}

// The deducted delay that would stand if staff rejected every claimed repair.
fn Logbook.still_deducted(self) -> Delay {
  standing = @without_claims().delay()
  @deducted_for.filter((key, _) => standing.has(key))
}

// A claimed repair only takes away credit that hasn't been deducted.
pub fn Logbook.credit_due(self) -> Aed {
  @credit_for(joined(@still_deducted(), @delay(), (@now, 0)))
}

// Adds the oldest of `more`, until the credit comes to what has been deducted.
fn Logbook.topped_up(self, delay: Delay, more: Delay) -> Delay {
  whole = joined(delay, more, (@now, 0))
  if @credit_for(whole) <= @deducted { return whole }

  seconds = List.filled_by(3601, second => second)
  hour = List
    .filled_by(@now, each => each)
    .partition_point(each => @credit_for(joined(delay, more, (each, 3600))) < @deducted)
  second =
    seconds.partition_point(each => @credit_for(joined(delay, more, (hour, each))) < @deducted)
  joined(delay, more, (hour, second))
}

// Records an approval that leaves `total` deducted in all.
pub fn Logbook.deduct(edit self, total: Aed) {
  @deducted = total
  @deducted_for = @topped_up(@topped_up(@still_deducted(), @delay()), @deducted_for)
}

// What the contract pays for the line's work.
fn Logbook.price(self, line: Line) -> Aed {
  if line.kind == "call_out" {
    visit = @visit(line.item_id) else return 0
    return @terms_at(visit.priced_in).call_out_fee
  }

  if line.kind == "part" {
    fitted = @fitted().first_where(each => each.id == line.item_id) else return 0
    if not fitted.is_confirmed or @is_under_warranty(fitted.id) { return 0 }

    return Aed(fitted.part.price)
  }

  fault = @fault(line.item_id) else return 0
  if fault.repaired is none or @is_repeat(fault) { return 0 }

  terms = @terms_at(fault.priced_in)
  match fault.trouble.component {
    "printer" => terms.printer_labor
    "scanner" => terms.scanner_labor
    else => terms.screen_labor
  }
}

// What the approved lines have earned in all, going by everything that's known now.
pub fn Logbook.earned(self) -> Aed { @paid.sum(paid => min(paid.approved, @price(paid.line))) }

fn Line.is_for_same_work(self, other: Line) -> Bool {
  @kind == other.kind and @item_id == other.item_id
}

// Records the lines that are paid, and returns what each line gets.
pub fn Logbook.pay(edit self, lines: [Line]) -> List<Aed> {
  var amounts = List<Aed>()
  for index, line in lines {
    is_duplicate = lines[..index].any(other => line.is_for_same_work(other))
      or @paid.any(paid => line.is_for_same_work(paid.line))
    approved: Aed = if is_duplicate { 0 } else { min(Aed(line.amount), @price(line)) }
    amounts.push(approved)
    if approved == 0 { continue }

    @paid.push(Paid { line, approved })
    if line.kind == "call_out" and edit @visit(line.item_id) is some(visit) {
      visit.is_final = true
    }
  }

  amounts
}
