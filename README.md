# Kiosk Repair Invoices

An airport pays a contractor to repair the printers, scanners and screens in its kiosks. This service works out what each of the contractor's invoices should really be paid. It speaks HTTP and JSON, and keeps its data in Postgres.

Staff report faults, the contractor logs its visits, and staff confirm each repair. When an invoice arrives, the service checks every line against those records. It pays no labor for a fault that came back, one call-out fee for each stay at the airport, and nothing for a part under warranty. It also deducts a credit for repairs that were late. A manager then approves the payment.

## Running it

    export ADMIN_TOKEN=$(openssl rand -hex 16)
    stet run    # builds it, and serves http://127.0.0.1:8080 on a development database

`ADMIN_TOKEN` always signs in as account 1, which is a manager. The example below takes one fault from its report to its payment. Run it on an empty database, in a second shell that has the same `ADMIN_TOKEN`.

```sh
api() { curl -s -X "$2" "127.0.0.1:8080$3" -H "Authorization: Bearer $1" ${4:+--json "$4"}; echo; }
api $ADMIN_TOKEN POST /accounts '{"name": "Amal", "role": "staff"}'
api $ADMIN_TOKEN POST /accounts '{"name": "Omar", "role": "contractor"}'
AMAL=$(api $ADMIN_TOKEN POST /accounts/2/token | cut -d'"' -f4)
OMAR=$(api $ADMIN_TOKEN POST /accounts/3/token | cut -d'"' -f4)
api $ADMIN_TOKEN PUT /kiosks/K-101 '{"terminal": "T1"}'
api $ADMIN_TOKEN POST /terms '{"call_out_fee": 150, "printer_labor": 200, "scanner_labor": 250,
  "screen_labor": 300, "repair_hours": 4, "guarantee_days": 30, "delay_credit_per_hour": 10}'

api $AMAL POST /work-orders '{"reported_at": "2026-01-05T08:00:00+04:00",
  "faults": [{"kiosk": "K-101", "component": "printer", "symptom": "jam"}]}'
api $AMAL POST /access-denials '{"kiosk": "K-101", "reason": "Gate closed",
  "started_at": "2026-01-05T09:00:00+04:00", "ended_at": "2026-01-05T10:00:00+04:00"}'
api $OMAR POST /visits '{"arrived_at": "2026-01-05T14:00:00+04:00", "left_at": "2026-01-05T15:30:00+04:00",
  "work": [{"fault_id": 1, "repaired_at": "2026-01-05T15:00:00+04:00"}]}'
api $AMAL POST /faults/1/confirm '{"visit_id": 1}'

api $OMAR POST /invoices '{"number": "INV-1", "lines": [
  {"kind": "call_out", "item_id": 1, "amount": 150}, {"kind": "labor", "item_id": 1, "amount": 200}]}'
api $ADMIN_TOKEN POST /invoices/1/approve
```

The repair took seven hours, of which four were allowed and one was paused, so the last reply is `{"approved":350.00,"delay_credit":20.00,"labor_recovered":0.00,"parts_recovered":0.00,"payment":330.00,"credit_carried":0.00}`.

`stet release` builds it for production. There, `DATABASE_URL` names a Postgres 14 or later, and `HOST`, `PORT` and `HOSTS` say where it listens and what it's called. Read [Upgrading](#upgrading) before you replace an earlier build.

## Routes

Each of these routes needs a token. A manager may do all that staff may, but only the contractor may use the contractor's routes. Amounts are dirhams, and times are RFC 3339. An error is `{"error", "code"?, "field"?}`. To retry a write safely, send an `idempotency-key` header.

A field marked `?` may be left out. `reported_at`, `started_at` and the time that ends a denial then default to now.

| Who | Route | Body |
|-|-|-|
| Manager | `POST /accounts` | `name`, `role` |
| Manager | `GET /accounts`, and `POST` or `DELETE /accounts/:id/token` | |
| Manager | `PUT /kiosks/:code` | `terminal` |
| Manager | `POST /terms` | As in the example |
| Manager | `PUT /parts/:code` | `component`, `price`, `warranty_days` |
| Staff | `POST /work-orders` | `reported_at?`, and `faults`: `kiosk`, `component`, `symptom`, `note?` |
| Staff | `POST /access-denials` | `kiosk`, `started_at?`, `ended_at?`, `reason?` |
| Staff | `POST /access-denials/:id/end` | `ended_at?` |
| Contractor | `POST /visits` | `arrived_at`, `left_at`, and `work`: `fault_id`, `repaired_at?`, `note?`, `parts?` |
| Contractor | `POST /visits/:id/extend` | `arrived_at`, `left_at` |
| Contractor | `POST /visits/:id/work` | One more item of work |
| Staff | `POST /faults/:id/confirm`, `/reject` or `/unconfirm` | `visit_id` |
| Staff | `POST /faults/:id/cancel` | |
| Staff | `DELETE /visits/:id`, `/visits/:id/work/:fault_id` or `/access-denials/:id` | |
| Contractor | `POST /invoices` | `number`, and `lines`: `kind`, `item_id`, `amount` |
| Manager | `POST /invoices/:id/approve` | `payment_at_most?`, or no body |
| Manager | `POST /invoices/:id/reject` | `reason` |

A role is `contractor`, `staff` or `manager`. The code of a kiosk, a terminal or a part is made of capitals, digits and hyphens.

Anyone who's signed in may read these:

| `GET` | Shows |
|-|-|
| `/open-faults` | The open faults in each terminal, with their clocks |
| `/delay-credits` | Each kiosk's downtime, delay and credit, and how much has been deducted |
| `/paid-repeats`, `/paid-warranty-parts` | The labor and the parts to recover, and how much is `recovered` and `outstanding` |
| `/invoices/:id` | The payment, and each line's outcome |
| `/faults/:id`, `/work-orders/:id`, `/visits/:id` | One record in full |
| `/terms` | Every version of the terms |
| `/kiosks`, `/parts`, `/work-orders`, `/visits`, `/access-denials`, `/faults?kiosk=&status=`, `/invoices?status=` | A page of `items` |

To get the next page, pass a page's `next` as `after`. `/parts` shows today's prices and warranties.

## How a payment is worked out

These are the main rules. [NOTES.md](NOTES.md) has the finer ones, and those that must always hold.

### Faults

A fault's *kind* is its kiosk, component and symptom. Any component can be `dead`, `damaged` or `other`. A `printer` can also have `jam` or `poor_print`, a `scanner` `no_read`, and a `screen` `no_touch` or `poor_picture`.

Each report on a work order is found to be `new`, `already_reported` or a `repeat`. A repeat is a fault that came back within the guarantee of an earlier repair of its kind, and it earns no labor. While a fault is open, an earlier report that joins it moves its start back. The contractor claims a repair by giving its `repaired_at`, and the fault stays open until staff confirm that.

If a fault comes back before staff have confirmed its repair, that repair counts as failed. They can still confirm it late, if it was the last one before a report and they haven't rejected it. The fault then closes at that repair, and the reports and work from when it came back move to a fault of their own. Its id is on their work orders.

### Call-out fees

Visits that are less than 60 minutes apart are one *stay*, also through a chain of such visits. A stay earns one call-out fee, which can be billed under any of its visits. Staff don't have to confirm a visit for it to earn a fee.

Visits can't overlap or touch. If another technician's time overlaps or touches a visit, and no other, the contractor extends that visit and adds the work to it.

### Parts

An item of work that claims a repair may list the codes of its `parts`. Each becomes a *fitting*, with the price and warranty that were in force at `repaired_at`. Wherever work is shown, each fitting has its `id`, `part`, `price` and `warranty_days`. A bad list gets 400, with the code `unknown_part`, `wrong_component` or `parts_without_repair` if that's why. Changing a part's component on the price list gets 409 `component_changed`.

A fitting is paid for once staff confirm its own repair, even if the fault is a repeat. It's a `failed_repair` if they reject that repair or close the fault at another. It's `under_warranty` if an earlier confirmed repair fitted the same part in that kiosk, and that warranty hadn't run out.

### Delay credit

A fault's clock runs from its report to its repair, and pauses while staff deny access to the kiosk. A repeat's clock goes on from where the earlier fault's stopped. Once a clock has used the contract's repair hours, the kiosk's delay accrues a credit, which comes off the next payments.

A repair that awaits confirmation puts off credit that hasn't been deducted yet. If staff then reject it, that credit has to wait for another invoice, so **decide every repair before the last invoice.** In `/delay-credits`, `credit_if_rejected` is the credit if staff reject every repair that's waiting.

Credit that has been deducted stays deducted until staff confirm the repair, and isn't set against what any other fault owes. So each approval records which seconds of delay it deducted. If it covered only part of the credit, that counts for the oldest delay first, across all kiosks, and a second that's partly covered counts whole.

### Invoices

A line's `kind` is `call_out`, `labor` or `part`, and its `item_id` names a visit, a fault or a fitting to match. Its outcome is `accepted`, `over_price`, `repeat`, `unconfirmed`, `canceled`, `failed_repair`, `under_warranty`, `unknown`, `billed_twice` or `already_paid`.

The payment is the `approved` lines less three things, which are taken in this order:

1. `delay_credit` is the credit that's due. It's negative if too much was deducted before.
2. `labor_recovered` is labor that was paid before its fault was known to be a repeat.
3. `parts_recovered` is what was paid for parts before they were known to be under warranty. It's negative if a recovery is given back.

What an invoice can't cover waits for the next. `credit_carried` is the credit that it couldn't cover, less what would come back if staff confirmed the repairs that are waiting, so it can be negative.

Until an invoice is approved, reading it shows what approving it now would give. The records can change in between, so **send the payment that you saw as `payment_at_most`.** If the payment would be larger, the answer is 409 `payment_changed`, and nothing changes. The figure goes in the body, and an approval with any query parameter gets 400.

## Correcting a mistake

**Canceling a fault** is for a false alarm. It earns no labor and no credit, but the visits that were already logged keep their fees. After that, work can be logged for it only if no visit lists it. Otherwise the answer is 409 `not_open`.

**Striking,** by `DELETE`, removes a denial, a visit or one item of work, as if it had never been entered. A visit can't be struck once its fee is paid, or while one of its repairs is confirmed or rejected. Striking an item takes its fittings too, and the visit keeps its other work, its times and its fee, paid or not. A confirmed or rejected item gets 409 `work_decided`, and failing that, a visit's only item gets 409 `only_work`.

**Taking back a confirmation,** by `/unconfirm`, leaves the fault as if that repair had never been confirmed. It awaits confirmation again, and its start moves back to its earliest report. If a part was recovered under that repair's warranty alone, the next approval gives the money back, and until then it shows as a negative `outstanding`. A refusal is a 409 that changes nothing, with the first of these codes that applies:

1. `not_confirmed` means that the fault has no confirmed repair on that visit.
2. `came_back` means that a later fault of its kind has been opened, even if that was a duplicate and has been canceled.
3. `repair_paid` means that an approved invoice paid something for the fault's labor or that repair's parts. A call-out fee doesn't count.

## Mistakes that are hard to put right

- **Confirm a fault's repairs oldest first.** Confirming a later one first closes the fault. Unless that confirmation can be taken back, the earlier repair stays failed, and the contractor is charged for the time in between, even if the kiosk worked.
- **Enter every report before confirming the repair.** While a fault is closed, an earlier report is `already_reported` and doesn't move its start. So if an older job of that kind is entered then, its repair gets 409 `not_open`, and its labor and credit are never counted.
- **Enter reports oldest first.** A fault keeps the terms of the report that opened it, even if an earlier report joins it or a late confirmation takes that report away.
- **Check each report's date,** since no route withdraws a report. A wrong date can make a fault a repeat for good, which costs the contractor its labor. One that's too early adds to the delay as soon as the fault is open, even if that's only when a confirmation is taken back. Staff then have to cancel the fault and report it again.
- **Confirm repairs promptly.** A late confirmation can give other charges than a prompt one, in the three ways that [NOTES.md](NOTES.md) lists. For example, a visit to a kiosk that was working keeps its fee.
- **End each denial.** One that's left running stops that kiosk's credit, for later faults too. A denial that's struck leaves no record in the API.
- **Check the first terms, and each part's first price.** They cover all of the past, and a correction only applies from when it's made.
- **Check a visit's times before its fee is paid.** A visit never shrinks, and a paid one can't be struck. So one that's extended by mistake then keeps any other visit in that time from being logged.
- Fees that were approved stand, even if their visits later prove to be one stay. They aren't recovered, but that stay earns no further fee.
- Parts can't be added to work or changed. Staff have to strike the work, or the visit if that's all it has, so that it's logged again.

## Limits

A work order takes up to 200 faults, a visit up to 200 items of work in one request, an item up to 10 different parts, and an invoice up to 2,000 lines. A price is at most AED 1,000,000, and a warranty is from 0 to 3,650 days. A stated time has to be between 2000 and now.

Credits, stays and warranties are worked out from the whole history each time. These times were measured:

- With 1,000 kiosks and 100,000 late faults, a report or an approval took 1 to 2 s. An approval took about 1 s more if it recorded half of that delay as deducted.
- 200,000 visits added 0.1 s to the check of an invoice.
- With 220,000 fittings, checking an invoice took 1 to 5 s, and approving 2,000 parts about 2 s more.
- One kiosk's cost grows with its faults times its denials, and in a report it has to fit in 250 ms. With 2,000 faults and 8,000 denials it took 60 ms. With twice as many of each, `/delay-credits` can get 500.

**A large approval can get 503 while staff are confirming repairs.** The invoice stays `submitted`, so try again when they've stopped, or ask for smaller invoices. With 40,000 faults stored and three confirmations a second, an invoice of 1,803 lines failed three times, and one of 301 passed. A visit that races with another request can also get a 409 that has no `code`.

## When a manager leaves

Only account 1 may issue a token for another manager, and any other manager gets 403. A token works until it's withdrawn or replaced, whoever issued it, and the service doesn't record who did. So do these, in this order:

1. Change `ADMIN_TOKEN`, if they knew it.
2. Withdraw their own token, and any that's stored for account 1, by `DELETE /accounts/1/token`. That leaves `ADMIN_TOKEN` working.
3. As account 1, replace or withdraw every other manager's token that they could have issued or seen.
4. Replace the tokens that they could have issued for staff and contractors.

## Upgrading

The server brings the database up to date when it starts. **Stop the older builds first.** Those from before `/unconfirm` can't check an invoice while a recovery is owed back, and those from before deducted seconds were recorded don't record them.

- **Decide the repairs that are waiting,** if your build doesn't record deducted seconds. What it deducted counts for the oldest delay first, including delay that a claimed repair had put off. If that's the oldest, the next approval deducts as much again for later delay, which comes back once staff confirm the repair.
- Earlier builds let any manager issue a token for another. So when a manager leaves, replace every manager's token that dates from those builds, including for accounts that they added.
- Work from before there was a price list has no parts, so **the warranties of those parts still have to be checked by hand.**

## What's proved, and what's only tested

`stet prove --thorough` checks the proofs, and `stet test --thorough --scripts` runs the tests.

### Proved

Proofs cover the calculations, given the records that are passed to them. Finding those records, such as earlier payments, confirmed fittings and the amounts still to recover, is only tested. So is saving or showing each answer.

Faults and visits:

- A report joins the oldest fault of its kind that was unrepaired at the report's time, if there is one.
- A report shows a repeat exactly when its time is under any earlier repair's guarantee, however late it's entered. This supposes that the earlier faults were repaired one after another, which the database checks.
- A repair qualifies for a late confirmation exactly when it's the last one at or before one of its fault's reports. The fault came back at the first report from that repair on. Refusing a rejected repair, and moving the reports and work, are only tested.
- Two visits are one stay exactly when every gap between them is under 60 minutes.
- Terms and prices are only looked up for the time when the report, visit or repair happened, however late it's entered. That the lookup gives the right price is only tested.

Clocks and delay:

- A fault's clock runs from its `reported_at` to its repair, even one that still awaits confirmation, or else to now. It's paused exactly while access was denied, and a repeat goes on from the time that the earlier fault used. The seconds that are shown for a fault follow from that. Moving `reported_at` back, choosing which claimed repair counts, and `due_at` are only tested.
- A kiosk's downtime counts each second once, however many faults overlap. Each fault counts over the same period as its clock, including pauses, so a claimed repair ends its downtime while it's still listed in `/open-faults`.
- A kiosk's delay is the downtime in which access wasn't denied and one of the faults had used up its time. Its credit prices each such second at the rate then in force, and is rounded down to a fils. That the totals cover every kiosk's whole history is only tested.
- A denial never adds to the delay, supposing that it leaves the time that repeats start from unchanged. Its effect on that time is only tested.

Invoice lines:

- No labor is paid for a fault that's marked as a repeat, or whose repair isn't confirmed.
- No part is paid for unless its own repair is confirmed and it isn't under warranty. It's under warranty exactly when an earlier confirmed fitting of the same part, in the same kiosk, had a warranty that hadn't run out.
- A stay's fee, a fault's labor or a fitting is paid on one line at most, and not if an earlier invoice paid it. That holds whichever of a stay's visits is billed.
- The first line for anything that's earned and unpaid gets what it billed, up to its price.
- The reason that a line is given is true. Which one is shown when several apply is partly proved for parts, and otherwise only tested.

Payments:

- A payment is the approved lines less the credit and the recovered labor and parts, and is never negative. That these come off in order supposes that no more labor has been recovered than was paid for repeats.
- Nothing is paid out until what was paid for repeats' labor and for parts under warranty has been recovered, and no more than that is taken. Parts are recovered last.
- If more was recovered for parts than is now owed, all of the excess is given back. It first covers any credit or labor that's owed.
- The credit that was deducted before, what's deducted now and what's carried add up to what has accrued.
- The credit that's due for a kiosk is for the seconds that are late even if claimed repairs hold, and the deducted ones that would be late if they were rejected. So claiming a repair for delay that has been deducted takes nothing off it. Nothing is paid out until all that's due has been deducted, and no approval deducts past that. Recording which seconds were deducted, taking the oldest first, working out the delay without the claimed repairs, and adding up the kiosks are only tested.
- A negative `delay_credit` gives back no more than would be due back if staff rejected every unconfirmed repair. Working out that limit is only tested.
- Every approval that has a `payment_at_most` checks the payment against it, and is refused if the payment is larger. Reading that figure, refusing a query, and that a payment within it is approved, are only tested.

### Checked at run time

The database checks these, whichever route writes. [src/schema.sql](src/schema.sql) lists its rules by table.

- Visits don't overlap or shrink, and a fault isn't opened until the last of its kind is repaired or canceled.
- When a report is dated inside a guarantee that's on record, its fault is marked as a repeat, and it stays marked.
- A fault is only recorded as repaired if staff confirmed that repair, and a canceled one isn't reopened. A repaired one is only reopened if its confirmation is gone, no later fault of its kind exists, and neither its labor nor that repair's parts were paid for. A fault's start only moves back, and only while it's open. A new denial is in the name of staff.
- Work is only added for a canceled fault if no other visit lists it.
- Work only moves to a later fault of the same kind, and only if its visit began after the confirmed repair.
- When a line is paid, the charge hasn't been paid before, nor has any other visit of its stay, and it gets no more than was billed or than the price on record. Labor was confirmed, isn't a repeat, and was reported outside every earlier guarantee. A part's repair was confirmed, and no earlier confirmed fitting's warranty covers it.
- A fitting is only added to a repair that staff haven't decided, and one that was paid for isn't deleted. Nor is a repair that staff have confirmed or rejected.
- When an invoice is approved, its total is that of its lines, its payment isn't negative, and it gives back no more for parts than has been recovered. After that neither it nor its lines can change.

### Only tested

Tests run the real server on Postgres. They alone cover these:

- The routes and their SQL, who may call each, and whose token a manager may issue.
- That struck work counts as never logged, that a bad list of parts is refused, and that a confirmation which was taken back starts no guarantee or warranty.
- Simultaneous requests, a retry after a lost reply, and a token that's withdrawn during a write.
- The upgrade of stored reports, faults, work and invoices.
- The largest requests, which scripts send to the built program.

Other tests play random histories through the routes:

- Orderly weeks of work are compared with an hour-by-hour model.
- Paperwork that's late, out of order, corrected and under changing prices is compared with a second model after every step, with approvals in between.
- Visits are logged, extended and struck, and each stay has to earn just one fee.
- Claiming the repairs of faults whose credit was deducted has to leave the next payment as it was.
- Two kiosks get the same history, and one's repairs are confirmed at once and the other's late. They have to end with the same clocks, repeats and charges. That history is entered in order of time under one set of terms, which leaves out the three exceptions in NOTES.md.
