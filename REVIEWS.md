# Reviews

## 2027-01-08, at b091a01

Two bugs were found. Everything below was seen on the built program, with Postgres.

The cases use README.md's terms: fee 150, printer labor 200, 4 repair hours, 30 guarantee days and 10 an hour. HEAD costs 900, with 180 days of warranty. Faults are in printers, and hours count from the start of 2020. A "job at H" is a report at hour H and a visit from H:30 to H+1 that repairs it at H+1, which staff confirm at once.

### Bug 1: a deducted credit is given back on the contractor's word, if another kiosk owes credit

On an empty database, with kiosks A and B:

1. A's `jam` is reported at 0. Access to A is denied from 44, with no end. A's credit is 400.
2. B has a job at 100, `dead`, with HEAD. An invoice for the HEAD is approved. It deducts A's 400, and pays 500.
3. B's `jam` is reported at 200. A visit from 243:30 to 244 repairs it at 244, and staff confirm that. B's credit is 400, and hasn't been deducted.
4. The contractor logs a visit from 1 to 2 that claims to have repaired A at 2. Nobody confirms it.
5. An invoice for B's two fees and two labor charges is approved.

**Right answer:** `approved` 700, `delay_credit` 400 and `payment` 300, which is what it gives without step 4. B's credit rests on confirmed work alone, and rule 6 in NOTES.md says that A's is "never given back on the contractor's word alone". NOTES.md does let an unconfirmed repair put off credit "that hasn't been deducted yet", but all the credit that this repair disputes had been deducted.

**The program:** `delay_credit` 0, `payment` 700 and `credit_carried` 0, so the settlement shows nothing in doubt. If staff then reject the repair, 400 is outstanding again, but only another invoice can collect it.

### Bug 2: a late and a prompt confirmation give different charges under the same terms

On an empty database, in one kiosk, enter these in order:

1. `jam` is reported at 10, and a visit from 10:30 to 11 repairs it at 11.
2. `jam` is reported at 2, and then at 72.
3. A visit from 72:30 to 73 repairs fault 2 at 73, and staff confirm that.
4. An invoice for both fees and fault 1's labor is approved.

Staff confirm the first repair either after step 1 (prompt) or after step 2 (late).

**Right answer:** the same figures both ways. Rule 8 in NOTES.md promises that, with a change of terms as "the one exception", and README.md calls that "the one case".

**The program:** prompt gives 7,200 seconds of downtime, no credit and a payment of 500. Late gives 36,000 seconds, a credit of 60 and a payment of 440.

Each run by itself follows the owner's other rule, that a fault's start only moves back while it's open. So the two rules disagree here, and the owner may prefer a second exception to a change in the figures.

### For the owner to decide

README.md or NOTES.md allows most of these, and none is counted as a bug. Each could cost someone money or hold up a payment.

- **A mistaken confirmation is final once it's paid.** After a job with HEAD was paid 1,250, taking it back got 409 `repair_paid`. This is NOTES.md's open question.
- **An unconfirmed repair puts off its own credit.** A fault at 0, claimed as repaired at 2, let an invoice pay in full. The claim was then rejected and the real repair made at 44, which left 400 to wait for another invoice.
- **One stay can still be paid several fees.** Visits from 1 to 2, 3 to 4 and 5 to 6 repaired nothing, needed no word from staff, and were paid 450. The contractor then extended them into one stay, and the next invoice recovered nothing.
- **A visit to a working kiosk earns a fee if staff confirm late.** With a repair at 1 and the next report at 72, a visit from 20 to 21 was approved at 150. After a prompt confirmation it gets 409 `not_open`. NOTES.md allows this, though rule 8 doesn't list it as an exception.
- **A wrongly dated report can cost the contractor its labor for good.** After jobs at 10 and 2,000, with the second one's labor paid, a report at 100 made that one a repeat, with 200 to recover. No route withdraws the report.
- **An older job can't be entered once a later one of its kind is paid.** After a paid job at 2,400, a report at 0 was `already_reported`, and its repair at 44 got 409 `not_open`. Its labor of 200 and its credit of 400 are never counted.
- **Confirming repairs in the wrong order can be final.** With reports at 100, 172 and 200 and repairs at 102 and 173, confirming the second repair first charged 690, nearly all for time when the kiosk worked. Taking it back got 409 `came_back`.
- **A mistyped first price stays for all earlier work.** A part was listed at 600 and at once corrected to 60. A past repair that was logged after the correction was paid 600.
- **The order of typing can decide the labor price.** After labor rose to 500, a fault was reported as of now and then as of hour 0. It was repaired at 2, and kept the price of 500.
- **A manager can keep access after losing their token.** One issued a token for account 1, and then had their own withdrawn. The issued token still approved an invoice, in the admin's name.
- **One kiosk's long history stops every approval.** With 4,000 faults and 16,000 denials in one kiosk, approvals and `/delay-credits` got 500, for passing the 250 ms limit. Half of that worked. No real kiosk is likely to come near it.
- **A large approval can fail while staff are working.** With about 40,000 faults and 50,000 fittings stored, an invoice of 1,803 lines took 3.6 s alone. While one person confirmed other repairs every 2 s, it got 503 after 24 s, and passed on the second try. At three confirmations a second, three tries all got 503, and the invoice stayed `submitted`. One of 301 lines passed. README.md doesn't mention this.

### Tried, with nothing wrong

- Every route that writes, and the four reports, with no token, a wrong token and each role.
- Odd text, amounts, ids, times, queries and approval bodies, and paging through hundreds of kiosks and parts with look-alike codes.
- About 11,000 random steps with many ties, from four callers at once who shared kiosks. None got a 5xx, no line's item was paid twice, and all paid labor and parts had a confirmed repair. One raced visit got a 409 with no `code`.
- Killing the server during a 2,000-line approval. The invoice was still `submitted` after the restart, and four retries at once with one idempotency key all got the same answer.
- Work orders and visits of 200 items, and `/open-faults` with 14,000 open faults in 1,000 kiosks, which took 0.7 s.

## 2027-01-08, second review, at dceae62

No new bug was found. The code is the same as above, so those two bugs are still open. This review looked at fine times, upgrades, two copies of the server, and mistakes that can't be put right. It used the built program, with the same terms and words as above.

### For the owner to decide

Each of these follows the written rules, so none is counted as a bug. The worst is first.

- **A repair logged under the wrong fault can block the real one.** A's job at 0, with HEAD, awaited confirmation. A visit that repaired B at 500 also claimed A by mistake. Once B's repair was rejected, or confirmed and paid, that visit couldn't be struck, and confirming A's real repair got 409 `wrong_visit`. Confirming the mistaken one charged 4,960 for time when A worked, and made the HEAD a `failed_repair`. Rejecting it left A open, with credit accruing and the real repair refused as `no_repair`. What worked was to invent a report at 2, confirm late, and cancel the fault that this opened. No route removes one item of work.
- **Taking back a confirmation can wake a wrongly dated report.** After a job at 8,784, a report dated a year too early, at 0, was `already_reported` and cost nothing. Staff took back the confirmation and confirmed again, and the credit went from 0 to 87,810. The ticket asks for the start to move, but both answers were a bare 204.
- **A canceled fault goes on earning fees.** A report at 0 was canceled, as NOTES.md advises for a mistyped date. The contractor then logged 100 daily visits for it, and they were approved at 15,000. The fault counts as open from its stated time until the cancellation was entered, and such visits need no word from staff.
- **A denial that nobody ends stops a kiosk's credit for good.** One from 0 was still running after a confirmed job at 10. A fault at 2,000 that took 44 hours then had no credit, in place of 400, and its invoice was paid in full.
- **A mistyped extension can't be undone once the fee is paid.** A paid visit was extended to end a year later. It couldn't be struck or shrunk, and a visit at 2,001 got 409 `same_visit`. Work can still be added to it, but no other fee can be earned in that year.
- **`payment_at_most` is ignored in the URL.** `POST /invoices/1/approve?payment_at_most=1` was approved, and paid 200. README.md puts the figure in the body, where a null or a misspelling is refused.
- **Striking a denial leaves no record in the API.** One member of staff struck another's denial, which raised a credit from 0 to 400. No route then shows that it existed.
- **A duplicate report can make a mistaken confirmation final.** After a job at 0, a report at 1 opened a repeat. Staff canceled that, and taking back the confirmation still got 409 `came_back`, as the ticket asks.

### Tried, with nothing wrong

- 30,000 random steps against a separate model, with times to the microsecond, several UTC offsets, and terms and prices that changed along the way. Findings, refusals, clocks, `due_at`, stays, warranties, line outcomes and settlements all agreed. It reached a recovery of labor once and of parts nine times, and never gave a part's recovery back.
- Upgrading 48 random databases that were written by the builds at c676c19 and 46a5d49, and then working on them. Approved invoices kept their figures, starts and repeats matched the stored reports, and nothing got a 5xx.
- Two copies on one database, with 100 races each of: taking back a confirmation against an approval and against a report, striking a visit against its approval, and three approvals that shared a stay and a credit. Each came out as if the requests had run in turn. A withdrawn token stopped working on the other copy at once, and both carried on after their database connections were cut.
- Growing to 24,000 jobs with a visit each, and 48,000 fittings. Approvals of 2,000 fees, labor charges or parts took 1.5 to 3.7 s throughout.
- An approval whose body was chunked, cut short, of another content type or had the figure twice. Idempotency keys that were used again for another invoice, by another caller, or after a new confirmation. README.md's example, as written.
