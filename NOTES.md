# Notes

## Open questions about the spec

SPEC.md is a short brief. Each of these changes what the contractor is paid, so the owner should check the answer that was chosen.

- **What is "the same fault"?** The same kiosk, component and symptom. Symptoms come from a fixed list, so that wording can't hide a repeat.
- **What if a late report shows that a fault was a repeat, after its labor was paid?** The approved payment stands, and the labor comes off the next ones, after the delay credit, however long ago it was paid. Being a repeat can also add to the fault's delay. If the contract doesn't allow that deduction, the alternative is to ask the contractor for a credit note.
- **How is labor priced?** At a flat price for each component, once for each fault, however many visits it takes. Parts and VAT aren't handled.
- **What does "unfinished work" do to the clock?** A repeat gets no fresh time. Its clock goes on from where the earlier fault's stopped, and the time when the kiosk worked isn't counted.
- **Does a visit for repeats alone earn a call-out fee?** Yes. The spec only takes away the labor.
- **Does the repair of a repeat start a new guarantee?** Yes, from that repair.
- **What is one visit?** One stay of the contractor at the airport, however many technicians come. Visits can't overlap or touch. Two with any gap between them are two visits.
- **Is there more than one contractor?** No. Every contractor account acts for the same firm.

## Rules that must always hold

1. We never pay labor for a fault that came back within its guarantee. If we only learn of that after paying, we recover it, once.
2. We pay one call-out fee for a visit, however many work orders it touches, and one labor charge for a fault, however often they're billed.
3. We only pay labor for a repair that our staff confirmed, and never pay more for a line than was billed or than the contract's price.
4. A kiosk's downtime is never counted twice, however many of its faults overlap.
5. The contractor is never charged for time when we denied access, and can't record a denial or confirm a repair itself.
6. A delay credit is deducted once, and never given back on the contractor's word alone. A payment is never negative, and an approved payment never changes.

## Other rules

- New terms apply from when they're set, and the first ones also cover the past.
- A price is at most AED 1,000,000.
- A stated time has to be between 2000 and now.
- A fault keeps the labor price, repair hours and guarantee that were in force when it was reported.
- A report of a fault that's still open, or that's dated before its confirmed repair, joins that fault, or the oldest if there are several. It never moves the start of its clock, even if it states an earlier time. But if that time is inside a guarantee, the fault becomes a repeat, though the report's finding is still `already_reported`.
- A visit has to list a fault that was open during it, going by the earliest of its reports. It then earns the call-out fee that was in force on arrival, even if nothing was repaired, or a repair from before it is confirmed once it's been logged.
- A visit can be extended even after it's been confirmed or paid. It keeps the fee that it was first logged with.
- Only a fault's latest repair can be confirmed or rejected. If the fault is reported again first, that repair has failed, and it's still the same open fault.
- Confirming, rejecting and canceling are final. A canceled fault earns no labor and no delay credit, but a visit for it still earns its fee.
- Staff can't strike a visit once they've confirmed or rejected one of its repairs, or its fee has been paid.
- A guarantee runs in 24-hour days from the time of the repair, not of its confirmation, and includes its last instant.
- The clock runs day and night, in whole seconds. A claimed repair stops it. If that repair then fails, it's as if the clock had never stopped.
- A denial is for one kiosk. While it has no end, `due_at` supposes that it ends now.
- Downtime includes the time when access was denied. Delay doesn't.
- Delay is priced by the second, at the rate in force in that second, and each kiosk's total is rounded down to a fils. It accrues on open faults too, with no cap.
- A line that's billed below its price is paid as billed, and the rest can't be billed later. A line that was paid nothing can be billed again.
- Each approval deducts all the delay credit that's outstanding, whichever kiosks the invoice is about. If a late correction shows that too much was deducted, the next approval gives it back, but only as much as would still be too much if every unconfirmed repair were rejected. The rest waits, as a negative `credit_carried`.
- A rejected invoice's number can be used again.
- A repeat doesn't take away the labor that the first repair earned, even if that hasn't been billed yet.
- Once a token is withdrawn or replaced, a write that's still being sent with it is refused too.
