// Checks an invoice's lines against the record of the work, and works out what to pay.
import json { Json }
import sql { Row }
import ./faults { Status, Verdict }
import ./money { Aed, Price }

pub type Kind = call_out | labor | part
pub Kind is Json
pub Kind is Row

// A line bills for one visit's call-out, one fault's labor or one fitting, and never a work order.
pub data Line is Json, Row { kind: Kind, item_id: Int, amount: Price }

pub data Labor is Row { labor_price: Price, status: Status, repeat_of: Int? }

// What's on record for a fitting that a line names.
pub data BilledPart is Row {
  price: Price,
  verdict: Verdict?,  // On the repair that used it.
  fault_status: Status,
}

// What's on record for the charges in an invoice.
pub data Records {
  call_out_fees: Map<Int, Price>,  // By the visit's id.
  stays: Map<Int, Int>,            // From each visit's id to that of its stay's first visit.
  labor: Map<Int, Labor>,          // By the fault's id.
  fittings: Map<Int, BilledPart>,  // By the fitting's id.
  under_warranty: Set<Int>,        // The fittings that replaced a part under warranty.
  paid: List<Line>,                // The lines of earlier invoices that were paid anything.
}

// What's paid for once: a fault's labor, a fitting, or the call-out for the stay that begins with a
// visit.
data Charge { kind: Kind, item_id: Int }

fn Line.charge(self, records: Records) -> Charge {
  // The claims below tell lines apart by this too, so they wouldn't notice a slip in it.
  claim result.kind == @kind
  claim if @kind is :call_out and records.stays.has(@item_id) {
    records.stays.get(@item_id) == result.item_id
  } else {
    result.item_id == @item_id
  }

  item_id = match @kind {
    :call_out => records.stays.get(@item_id) else @item_id
    :labor | :part => @item_id
  }

  Charge { kind: @kind, item_id }
}

pub type Outcome =
  | accepted
  | over_price
  | unknown
  | repeat
  | canceled
  | unconfirmed
  | failed_repair
  | under_warranty
  | already_paid
  | billed_twice

pub Outcome is Json
pub Outcome is Row

pub data Checked is Json, Row { outcome: Outcome, approved: Price }

// The first reason that applies for paying nothing for a fitting.
spec fn part_refusal(id: Int, records: Records) -> Outcome? {
  fitting = records.fittings.get(id) else return :unknown
  if fitting.fault_status is :canceled { return :canceled }
  if fitting.verdict == :rejected { return :failed_repair }
  if fitting.fault_status is :repaired and fitting.verdict != :confirmed { return :failed_repair }
  if fitting.verdict != :confirmed { return :unconfirmed }
  if records.under_warranty.has(id) { :under_warranty } else { none }
}

// What the contract pays for the visit, fault or fitting that a line names, if it pays anything.
spec fn earned(records: Records, line: Line) -> Price? {
  match line.kind {
    :call_out => records.call_out_fees.get(line.item_id)
    :labor => {
      fault = try records.labor.get(line.item_id)
      if fault.status is :repaired and fault.repeat_of is none { fault.labor_price } else { none }
    }
    :part => {
      fitting = try records.fittings.get(line.item_id)
      if part_refusal(line.item_id, records) is none { fitting.price } else { none }
    }
  }
}

// Work that's earned and unpaid is paid as billed, up to its price. Nothing else is paid.
spec fn payable(line: Line, records: Records) -> Price {
  price = earned(records, line) else return 0
  if is_among(line, records.paid, records) { 0 } else { min(line.amount, price) }
}

spec fn is_among(line: Line, others: [Line], records: Records) -> Bool {
  any other in others { other.charge(records) == line.charge(records) }
}

spec fn are_for_one_stay(line: Line, other: Line, records: Records) -> Bool {
  line.kind is :call_out
    and other.kind is :call_out
    and records.stays.get(line.item_id) is some(stay)
    and records.stays.get(other.item_id) == stay
}

// Whether the reason that the contractor is shown is true. `above` are the invoice's earlier lines.
spec fn is_true_reason(checked: Checked, line: Line, above: [Line], records: Records) -> Bool {
  fault = records.labor.get(line.item_id)
  match checked.outcome {
    :accepted => checked.approved == line.amount
    :over_price => checked.approved < line.amount and earned(records, line) == checked.approved
    :unknown | :canceled | :unconfirmed if line.kind is :part =>
      part_refusal(line.item_id, records) == checked.outcome
    :failed_repair | :under_warranty =>
      line.kind is :part and part_refusal(line.item_id, records) == checked.outcome
    :unknown => if line.kind is :labor {
      fault is none
    } else {
      not records.call_out_fees.has(line.item_id)
    }
    :repeat => line.kind is :labor and fault is some(known) and known.repeat_of is not none
    :canceled => line.kind is :labor and fault is some(known) and known.status is :canceled
    :unconfirmed => line.kind is :labor
      and fault is some(known)
      and known.status is :open | :awaiting_confirmation
    :already_paid => is_among(line, records.paid, records)
    :billed_twice => is_among(line, above, records)
  }
}

// Returns each line's outcome and approved amount, in order.
pub fn check_lines(lines: [Line], records: Records) -> List<Checked> {
  claim result.size == lines.size

  claim every index, line in lines {
    result[index].approved
      == if is_among(line, lines[..index], records) { 0 } else { payable(line, records) }
  }

  // Nothing is paid twice, in this invoice or after an earlier one.
  claim every index, line in lines {
    if result[index].approved > 0 {
      not is_among(line, records.paid, records) and every other in 0..lines.size {
        other == index
          or lines[other].charge(records) != line.charge(records)
          or result[other].approved == 0
      }
    }
  }

  // No stay gets a second fee, whichever of its visits a line names.
  claim every index, line in lines {
    if result[index].approved > 0 {
      (every earlier in records.paid { not are_for_one_stay(line, earlier, records) })
        and every above in lines[..index] { not are_for_one_stay(line, above, records) }
    }
  }

  // No labor is paid for a fault that came back, or that staff haven't seen repaired.
  claim every index, line in lines {
    if line.kind is :labor and records.labor.get(line.item_id) is some(fault) {
      if fault.repeat_of is not none or fault.status is not :repaired {
        result[index].approved == 0
      }
    }
  }

  // A part is only paid for if staff confirmed its own repair and it isn't under warranty, and
  // never above the bill or its price.
  claim every index, line in lines {
    if line.kind is :part and result[index].approved > 0 {
      records.fittings.get(line.item_id) is some(fitting)
        and fitting.verdict == :confirmed
        and not records.under_warranty.has(line.item_id)
        and result[index].approved <= min(line.amount, fitting.price)
    }
  }

  claim every index, line in lines { is_true_reason(result[index], line, lines[..index], records) }

  paid = Set.of(records.paid.map(line => line.charge(records)))
  var checked = List<Checked>(), seen = Set<Charge>()
  for index, line in lines {
    invariant checked.size == index
    invariant every charge: Charge {
      seen.has(charge) == any above in lines[..index] { above.charge(records) == charge }
    }

    invariant every at in 0..index { is_true_reason(checked[at], lines[at], lines[..at], records) }

    charge = line.charge(records)
    checked.push(
      if seen.has(charge) {
        refuse(:billed_twice)
      } else if paid.has(charge) {
        refuse(:already_paid)
      } else {
        check_line(line, records)
      }
    )
    seen.add(charge)
  }

  checked
}

fn check_line(line: Line, records: Records) -> Checked {
  claim if not is_among(line, records.paid, records) { result.approved == payable(line, records) }

  id = line.item_id
  match line.kind {
    :call_out => accept(line.amount, records.call_out_fees.get(id) else return refuse(:unknown))
    :labor => check_labor(line.amount, records.labor.get(id) else return refuse(:unknown))
    :part => {
      fitting = records.fittings.get(id) else return refuse(:unknown)
      check_part(line.amount, fitting, records.under_warranty.has(id))
    }
  }
}

fn check_labor(amount: Price, fault: Labor) -> Checked {
  if fault.repeat_of is not none { return refuse(:repeat) }

  match fault.status {
    :repaired => accept(amount, fault.labor_price)
    :canceled => refuse(:canceled)
    :open | :awaiting_confirmation => refuse(:unconfirmed)
  }
}

fn check_part(amount: Price, fitting: BilledPart, is_under_warranty: Bool) -> Checked {
  if fitting.fault_status is :canceled { return refuse(:canceled) }

  match fitting.verdict {
    some(:confirmed) if is_under_warranty => refuse(:under_warranty)
    some(:confirmed) => accept(amount, fitting.price)
    some(:rejected) => refuse(:failed_repair)
    none if fitting.fault_status is :repaired => refuse(:failed_repair)
    none => refuse(:unconfirmed)
  }
}

fn accept(amount: Price, price: Price) -> Checked {
  Checked {
    outcome: if amount <= price { :accepted } else { :over_price },
    approved: min(amount, price),
  }
}

fn refuse(outcome: Outcome) -> Checked { Checked { outcome, approved: 0 } }

pub data Settlement is Json, Row {
  approved: Aed,         // The total of the approved lines.
  delay_credit: Aed,     // It's negative if too much was deducted before, and is now given back.
  labor_recovered: Aed,  // It was paid earlier, for faults that have since proved to be repeats.
  parts_recovered: Aed,  // The same, for parts under warranty. It's negative if it's given back.
  payment: Aed,

  // The credit that this invoice was too small to cover, less what will be given back once staff
  // confirm the repairs that have been claimed.
  credit_carried: Aed,
}

// What the contractor owes before an invoice.
pub data Balance {
  accrued: Aed,              // All the delay credit there has ever been, if claimed repairs hold.
  due: Aed,                  // That, and the deducted credit that only a claimed repair disputes.
  accrued_if_rejected: Aed,  // All the delay credit, going by confirmed repairs alone.
  deducted: Aed,             // The credit that earlier invoices took, which may prove too much.

  // Labor that was paid for repeats, and hasn't been recovered yet. It's never negative, since a
  // repeat stays marked, a paid line never changes, and `settle` recovers no more than this. That
  // rests on stored rows, which a proof can't see, so the claims that need it suppose it.
  overpaid_labor: Aed,

  // The same, for parts under warranty. It's negative if a part was recovered, and staff then took
  // back the confirmation that its warranty came from.
  overpaid_parts: Aed,
} where accrued <= due

pub fn settle(checked: [Checked], balance: Balance) -> Settlement {
  claim result.approved == checked.sum(line => line.approved)
  claim result.payment + result.delay_credit + result.labor_recovered + result.parts_recovered
    == result.approved
  claim result.payment >= 0

  // No credit is lost or taken twice, and none is put off while there's money to take it from.
  spec deducted = balance.deducted + result.delay_credit
  claim deducted + result.credit_carried == balance.accrued
  claim if result.delay_credit > 0 { deducted <= balance.due }
  claim if deducted < balance.due {
    result.delay_credit == result.approved - min(result.parts_recovered, 0)
  }

  // Nothing is paid out while credit is owed, even if a recovery is being given back. This and two
  // claims below leave out a negative `overpaid_labor`, which can't arise (see `Balance`).
  claim if result.payment > 0 and balance.overpaid_labor >= 0 { deducted >= balance.due }

  // Nothing is given back on the contractor's word, and nothing else is held back.
  claim if result.delay_credit < 0 { deducted >= max(balance.due, balance.accrued_if_rejected) }
  claim if deducted > balance.due { deducted <= balance.accrued_if_rejected }

  // Nothing is paid out until the labor for repeats has been recovered, and no more than that is.
  claim result.labor_recovered <= balance.overpaid_labor
  claim if result.payment > 0 { result.labor_recovered == balance.overpaid_labor }
  claim if balance.overpaid_labor >= 0 { result.labor_recovered >= 0 }

  // The same goes for parts, which only get what the credit and the labor leave.
  claim result.parts_recovered <= balance.overpaid_parts
  claim if result.payment > 0 { result.parts_recovered == balance.overpaid_parts }
  claim if balance.overpaid_parts >= 0 { result.parts_recovered >= 0 }
  claim if result.parts_recovered > 0 and balance.overpaid_labor >= 0 {
    deducted >= balance.due and result.labor_recovered == balance.overpaid_labor
  }

  // We keep nothing that was recovered under a warranty which no longer stands.
  claim if balance.overpaid_parts < 0 { result.parts_recovered == balance.overpaid_parts }

  approved: Aed = checked.sum(line => line.approved)
  available = approved + max(-balance.overpaid_parts, 0)
  owed = balance.due - balance.deducted
  refundable = max(balance.deducted - balance.accrued_if_rejected, 0)
  delay_credit = min(max(owed, -refundable), available)
  labor_recovered = min(balance.overpaid_labor, available - delay_credit)
  parts_recovered = min(balance.overpaid_parts, available - delay_credit - labor_recovered)
  Settlement {
    approved,
    delay_credit,
    labor_recovered,
    parts_recovered,
    payment: approved - delay_credit - labor_recovered - parts_recovered,
    credit_carried: balance.accrued - balance.deducted - delay_credit,
  }
}
