# Notes

## Open questions about the spec

None.

## Rules that must always hold

1. We never pay labor for a fault that came back within its guarantee, or pay for a part that replaces one under warranty. If we only learn of that after paying, we recover what we paid, once.
2. We pay once at most for a fault's labor and for a fitting. We never approve a call-out fee for a stay that has already been paid one, however many visits or work orders it covers.
3. We only pay for labor or a fitting if our staff confirmed that very repair, and never pay more for a line than was billed or than its price.
4. A kiosk's downtime is never counted twice, however many of its faults overlap, and the contractor is never charged for time when we denied access.
5. Only our staff can record a denial, confirm a repair, promptly or late, or take a confirmation back.
6. A delay credit is deducted once. A repair that staff haven't confirmed never wins it back, whatever else is owed.
7. A payment is never negative, never exceeds the manager's stated figure, and never changes once it's approved.
8. Confirming a repair after its fault came back gives the same clocks, repeats and charges as confirming it at once. There are three exceptions. A fault keeps the terms it was opened with, so the two can differ if the terms changed between two reports and the later one was entered first. An earlier report that's entered before the confirmation moves the fault's start. And a visit that's logged before it keeps its fee.
9. A repair whose confirmation was taken back starts no guarantee and no warranty, unless staff confirm it again.
10. Striking work never removes a repair that staff decided.
11. Only account 1 can issue a token that approves in another manager's name.

## Other rules

These are the ones that neither SPEC.md nor README.md gives.

### Accounts and prices

- There's one contractor, and every contractor account acts for it.
- A token that was issued for account 1 may do all that `ADMIN_TOKEN` may.
- Once a token is withdrawn or replaced, a write that's still being sent with it is refused too.
- Labor has a flat price for each component, however many visits a fault takes. VAT isn't handled.
- A part can't be taken off the price list.

### Reports and repairs

- A report that joins a fault makes it a repeat if its time is inside a guarantee, though its finding is `already_reported`.
- A guarantee or a warranty runs in 24-hour days from the time of the repair, not of its confirmation. It includes its last instant, so one of 0 days covers just that instant. The repair of a repeat starts a new guarantee, and a free replacement a new warranty.
- A repeat doesn't take away the labor that the first repair earned, even if that hasn't been billed yet.
- Apart from a late confirmation, staff can only decide a fault's latest repair, and only if the fault hasn't been seen since. Rejecting and canceling are final.
- The fault that a late confirmation opens has the terms at the earliest report that moves to it. That report's finding becomes `repeat` or `new`, and the others' `already_reported`. On a tie it's the one that was entered first.
- Work moves to that fault if it's from another visit that ended after that report. Its verdicts and fittings go with it.
- When a confirmation is taken back, the fault keeps its id and terms, a repeat stays a repeat, and earlier rejections stand. Labor or a part that was paid and then recovered still gives `repair_paid`, but a deducted credit doesn't.

### Visits

- A visit has to list a fault that was open during it, going by the earliest of its reports. It then earns a fee even if nothing was repaired, or it was for repeats alone.
- A visit's fee is the one in force at the arrival that it was first logged with. It can be extended even after it's been confirmed or paid.
- Stays are judged as the records stand at the check, so logging or extending a visit can join two, and striking one can part them. The line that's paid for a stay has its own visit's fee as its price.
- Work for a canceled fault that a visit lists already gets `not_open`, and not `listed_twice`, even on that same visit.

### Parts

- An empty `parts` is the same as none, so it needs no repair.
- Fittings are numbered in the order entered. An id is never used again, and some may be skipped.
- A warranty counts whatever the symptom, and whether or not its fitting was billed. Which fitting is earlier goes by `repaired_at`, and then by the lower id.
- A part whose repair was overtaken by another repair or a report, but not itself rejected, is `unconfirmed` until its fault is closed.

### Clocks and credit

- The clock runs day and night, in whole seconds. If a claimed repair fails, it's as if the clock had never stopped.
- While a denial has no end, `due_at` supposes that it ends now.
- Delay accrues on open faults too, with no cap.
- Each approval deducts the credit of all kiosks, whichever ones the invoice is about.
- Credit that staff have cleared, as by a denial, still counts as deducted for the same delay until it's given back or set against other delay.

### Invoices

- A line that's billed below its price is paid as billed, and the rest can't be billed later. A line that was paid nothing can be billed again, but one that was paid and then recovered is `already_paid`.
- Labor is recovered however long ago it was paid.
- If a part's recovery was given back and its warranty's repair is confirmed again, the part is recovered afresh.
- `payment_at_most` is malformed if it's null, negative, misspelled or finer than a fils.
- A rejected invoice's number can be used again.
