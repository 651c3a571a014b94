# Reviews

## 2027-01-08, at b091a01

Two bugs were found. Everything below was seen on the built program, with Postgres.

The cases use README.md's terms: fee 150, printer labor 200, 4 repair hours, 30 guarantee days and 10 an hour. HEAD costs 900, with 180 days of warranty. Faults are in printers, and hours count from the start of 2020. A "job at H" is a report at hour H and a visit from H:30 to H+1 that repairs it at H+1, which staff confirm at once.

### Bug 1: a deducted credit is given back on the contractor's word, if another kiosk owes credit

On an empty database, with kiosks A and B:

1. A's `jam` is reported at 0. Access to A is denied from 44, with no end. A's credit is 400.
2. B has a job at 100, `dead`, with HEAD. An invoice for the HEAD is approved. It deducts A's 400, and pays 500.
3. B's `jam` is reported at 200. A visit from 243:30 to 244 repairs it at 244, and staff confirm that. B's credit is 400, and hasn't been deducted.
4. The contractor logs a visit from 1 to 2 that claims to have repaired A at 2. Nobody confirms it.
5. An invoice for B's two fees and two labor charges is approved.

**Right answer:** `approved` 700, `delay_credit` 400 and `payment` 300, which is what it gives without step 4. B's credit rests on confirmed work alone, and rule 6 in NOTES.md says that A's is "never given back on the contractor's word alone". NOTES.md does let an unconfirmed repair put off credit "that hasn't been deducted yet", but all the credit that this repair disputes had been deducted.

**The program:** `delay_credit` 0, `payment` 700 and `credit_carried` 0, so the settlement shows nothing in doubt. If staff then reject the repair, 400 is outstanding again, but only another invoice can collect it.

### Bug 2: a late and a prompt confirmation give different charges under the same terms

On an empty database, in one kiosk, enter these in order:

1. `jam` is reported at 10, and a visit from 10:30 to 11 repairs it at 11.
2. `jam` is reported at 2, and then at 72.
3. A visit from 72:30 to 73 repairs fault 2 at 73, and staff confirm that.
4. An invoice for both fees and fault 1's labor is approved.

Staff confirm the first repair either after step 1 (prompt) or after step 2 (late).

**Right answer:** the same figures both ways. Rule 8 in NOTES.md promises that, with a change of terms as "the one exception", and README.md calls that "the one case".

**The program:** prompt gives 7,200 seconds of downtime, no credit and a payment of 500. Late gives 36,000 seconds, a credit of 60 and a payment of 440.

Each run by itself follows the owner's other rule, that a fault's start only moves back while it's open. So the two rules disagree here, and the owner may prefer a second exception to a change in the figures.

### For the owner to decide

README.md or NOTES.md allows most of these, and none is counted as a bug. Each could cost someone money or hold up a payment.

- **A mistaken confirmation is final once it's paid.** After a job with HEAD was paid 1,250, taking it back got 409 `repair_paid`. This is NOTES.md's open question.
- **An unconfirmed repair puts off its own credit.** A fault at 0, claimed as repaired at 2, let an invoice pay in full. The claim was then rejected and the real repair made at 44, which left 400 to wait for another invoice.
- **One stay can still be paid several fees.** Visits from 1 to 2, 3 to 4 and 5 to 6 repaired nothing, needed no word from staff, and were paid 450. The contractor then extended them into one stay, and the next invoice recovered nothing.
- **A visit to a working kiosk earns a fee if staff confirm late.** With a repair at 1 and the next report at 72, a visit from 20 to 21 was approved at 150. After a prompt confirmation it gets 409 `not_open`. NOTES.md allows this, though rule 8 doesn't list it as an exception.
- **A wrongly dated report can cost the contractor its labor for good.** After jobs at 10 and 2,000, with the second one's labor paid, a report at 100 made that one a repeat, with 200 to recover. No route withdraws the report.
- **An older job can't be entered once a later one of its kind is paid.** After a paid job at 2,400, a report at 0 was `already_reported`, and its repair at 44 got 409 `not_open`. Its labor of 200 and its credit of 400 are never counted.
- **Confirming repairs in the wrong order can be final.** With reports at 100, 172 and 200 and repairs at 102 and 173, confirming the second repair first charged 690, nearly all for time when the kiosk worked. Taking it back got 409 `came_back`.
- **A mistyped first price stays for all earlier work.** A part was listed at 600 and at once corrected to 60. A past repair that was logged after the correction was paid 600.
- **The order of typing can decide the labor price.** After labor rose to 500, a fault was reported as of now and then as of hour 0. It was repaired at 2, and kept the price of 500.
- **A manager can keep access after losing their token.** One issued a token for account 1, and then had their own withdrawn. The issued token still approved an invoice, in the admin's name.
- **One kiosk's long history stops every approval.** With 4,000 faults and 16,000 denials in one kiosk, approvals and `/delay-credits` got 500, for passing the 250 ms limit. Half of that worked. No real kiosk is likely to come near it.
- **A large approval can fail while staff are working.** With about 40,000 faults and 50,000 fittings stored, an invoice of 1,803 lines took 3.6 s alone. While one person confirmed other repairs every 2 s, it got 503 after 24 s, and passed on the second try. At three confirmations a second, three tries all got 503, and the invoice stayed `submitted`. One of 301 lines passed. README.md doesn't mention this.

### Tried, with nothing wrong

- Every route that writes, and the four reports, with no token, a wrong token and each role.
- Odd text, amounts, ids, times, queries and approval bodies, and paging through hundreds of kiosks and parts with look-alike codes.
- About 11,000 random steps with many ties, from four callers at once who shared kiosks. None got a 5xx, no line's item was paid twice, and all paid labor and parts had a confirmed repair. One raced visit got a 409 with no `code`.
- Killing the server during a 2,000-line approval. The invoice was still `submitted` after the restart, and four retries at once with one idempotency key all got the same answer.
- Work orders and visits of 200 items, and `/open-faults` with 14,000 open faults in 1,000 kiosks, which took 0.7 s.
