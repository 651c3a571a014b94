# Notes

## Open questions about the spec

None.

## Rules that must always hold

1. We never pay labor for a fault that came back within its guarantee. If we only learn of that after paying, we recover it, once.
2. We never approve a call-out fee for a stay that has already been paid one, however many visits or work orders it covers. We pay one labor charge for a fault, however often it's billed.
3. We only pay labor for a repair that our staff confirmed, and never pay more for a line than was billed or than the contract's price.
4. A kiosk's downtime is never counted twice, however many of its faults overlap.
5. The contractor is never charged for time when we denied access, and can't record a denial or confirm a repair itself.
6. A delay credit is deducted once, and never given back on the contractor's word alone. A payment is never negative.
7. An approved payment never changes, and never exceeds the manager's stated figure.
8. Confirming a repair after its fault came back gives the same clocks, repeats and charges as confirming it at once. Only staff can bring that about. There are three exceptions. A fault keeps the terms it was opened with, so the two can differ if the terms changed between two reports and the later one was entered first. An earlier report that's entered before the confirmation moves the fault's start. And a visit that's logged before it keeps its fee.
9. We never pay for a part that replaces one under warranty. If we only learn of that after paying, we recover what we paid, once.
10. We pay for a fitting once at most, only if our staff confirmed that very repair, and never more than was billed or than its price.
11. Only our staff can take back a confirmation.
12. A repair whose confirmation was taken back starts no guarantee and no warranty, unless staff confirm it again.
13. A repair that staff haven't confirmed never wins back a deducted credit, whatever else is owed.
14. Striking work never removes a repair that staff decided, or changes an approved payment.
15. Only account 1 can issue a token that approves in another manager's name.

## Other rules

- There's one contractor, and every contractor account acts for it.
- New terms apply from when they're set, and the first ones also cover the past.
- A price is at most AED 1,000,000.
- A stated time has to be between 2000 and now.
- "The same fault" is the same kiosk, component and symptom. Symptoms come from a fixed list, so that wording can't hide a repeat.
- Labor has a flat price for each component, however many visits a fault takes. VAT isn't handled.
- A fault keeps the labor price, repair hours and guarantee that were in force at the time of the report that opened it, even if an earlier report joins it or a late confirmation takes that report away.
- While a fault is open, an earlier report that joins it moves its `reported_at`, clock and downtime back. If that date was mistyped, staff have to cancel the fault and report it again.
- A report of a fault that's still open, or that's dated before its confirmed repair, joins that fault, or the oldest if there are several. If its time is inside a guarantee, the fault becomes a repeat, though the report's finding is still `already_reported`.
- Visits can't overlap or touch, however many technicians come. Those with less than 60 minutes between one's end and the next one's start are one stay, also through a chain of such visits.
- Call-out lines for one stay are checked as if they named the same visit. The line that's paid has its own visit's fee as its price.
- Stays are judged as the records stand at the check. So logging or extending a visit can join two, and striking one can part them.
- A visit has to list a fault that was open during it, going by the earliest of its reports. Its call-out fee is then the one that was in force on arrival, even if nothing was repaired, or a repair from before it is confirmed once it's been logged.
- A visit for repeats alone still earns its call-out fee.
- A visit can be extended even after it's been confirmed or paid. It keeps the fee that it was first logged with.
- Staff can confirm or reject a fault's latest repair, if the fault hasn't been seen since. While the fault is open, they can also confirm a repair that was the last one at or before one of its reports, unless they rejected it. That repair counts as failed until they do.
- Such a late confirmation closes the fault at that repair. Its reports from then on become one fault, a repeat or new, with the terms at the earliest of them. That report's finding becomes `repeat` or `new`, and the others' `already_reported`. On a tie it's the one that was entered first.
- Work from other visits that ended after that earliest report moves to the new fault, with any verdicts. Every visit keeps its fee.
- Staff can take back a confirmation, and the fault then stands as if that repair had never been confirmed. It keeps its id and terms, a repeat stays a repeat, and earlier rejections stand. Its start moves back to any earlier report that joined it while it was closed.
- A confirmation can't be taken back once another fault of the same kind has been opened after it, even one that was canceled. So a late confirmation is final.
- Nor can it once an invoice has paid anything for the fault's labor or that repair's parts, even if that was recovered later. A paid call-out fee, a deducted credit or a line that was paid nothing doesn't stand in the way.
- Rejecting and canceling are final. A canceled fault earns no labor and no delay credit, but a visit that lists it keeps its fee.
- Work for a canceled fault that a visit lists already gets `not_open`, and not `listed_twice`, even on that same visit. If staff strike all its work, one visit can list it again.
- Staff can't strike a visit while one of its repairs is confirmed or rejected, or once its fee has been paid.
- Work whose confirmation was taken back is undecided again, so it can be struck.
- A guarantee runs in 24-hour days from the time of the repair, not of its confirmation, and includes its last instant. The repair of a repeat starts a new one.
- The clock runs day and night, in whole seconds. A claimed repair stops it. If that repair then fails, it's as if the clock had never stopped.
- A repeat gets no fresh time. Its clock goes on from where the earlier fault's stopped, and the time when the kiosk worked isn't counted.
- A denial is for one kiosk. While it has no end, `due_at` supposes that it ends now.
- Downtime includes the time when access was denied. Delay doesn't.
- Delay is priced by the second, at the rate in force in that second, and each kiosk's total is rounded down to a fils. It accrues on open faults too, with no cap.
- A line that's billed below its price is paid as billed, and the rest can't be billed later. A line that was paid nothing can be billed again.
- Each approval deducts all the delay credit that's outstanding, whichever kiosks the invoice is about. If a late correction shows that too much was deducted, the next approval gives it back, but only as much as would still be too much if every unconfirmed repair were rejected. The rest waits, as a negative `credit_carried`.
- Until staff confirm a repair, credit that has been deducted stays deducted, and isn't set against what any other fault owes, in that kiosk or another. `credit_carried` is the credit that the invoice couldn't cover, less what would come back.
- Credit that staff have cleared, as by a denial, still counts as deducted for the same delay until it's given back or set against other delay.
- An unconfirmed repair puts off credit that hasn't been deducted yet. If staff then reject it, the credit waits for another invoice, so they should decide every repair before the last one.
- An approval goes by the records as they stand at that moment. Without `payment_at_most`, it can pay more than the manager last saw.
- `payment_at_most` limits the payment, after credits and recovered labor and parts, and not the total of the lines. It's malformed if it's null, misspelled or finer than a fils.
- A rejected invoice's number can be used again.
- A repeat doesn't take away the labor that the first repair earned, even if that hasn't been billed yet.
- If a late report shows that a fault was a repeat after its labor was paid, that labor comes off the next payments, after the delay credit. The contract allows that however long ago it was paid, even before the service recovered any. Being a repeat can also add to the fault's delay.
- A part's new price or warranty applies from when it's set, and its first ones also cover the past. Its component never changes, and it can't be taken off the list.
- A fitting keeps the price and warranty that were in force at its `repaired_at`. It can't be added later or changed. It moves with its work at a late confirmation, and goes if that work or its visit is struck.
- Fittings are numbered in the order entered. An id is never used again, and some may be skipped.
- An empty `parts` is the same as none, so it needs no repair.
- A fitting is under warranty if an earlier confirmed repair fitted the same part in the same kiosk, and that fitting's warranty hadn't run out, whatever the symptom and whether or not it was billed. "Earlier" goes by `repaired_at`, and then by the lower id.
- A warranty runs in 24-hour days from its repair, and includes its last instant, so one of 0 days covers just that instant. Every earlier warranty counts, and a free replacement starts its own.
- A repeat's parts are judged like any others.
- A part whose repair was overtaken by another repair or a report, but not itself rejected, is `unconfirmed` until its fault is closed.
- If a confirmation shows that a paid part was under warranty, what was paid for it comes off the next payments, after the delay credit and recovered labor. Billing it again still gives `already_paid`.
- If that confirmation is taken back and no other warranty covers the part, its recovery stops, and the next approval gives back what was taken, as a negative `parts_recovered`. That money first covers any credit, labor or other parts that are owed. Confirming the repair again recovers the part afresh, so on balance it's recovered once.
- Once a token is withdrawn or replaced, a write that's still being sent with it is refused too. Tokens that a manager issued for other accounts outlast that manager's own.
- A token that was issued for account 1 may do all that `ADMIN_TOKEN` may.
