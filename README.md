# Kiosk Repair Invoices

An HTTP service on Postgres for an airport's kiosk team. Staff raise work orders, a contractor logs visits, and staff confirm each repair. The service spots repeat faults, runs the repair clock, checks each invoice line for a fee, labor or a spare part, and works out the payment after delay credits. [NOTES.md](NOTES.md) has the rules that the brief doesn't give.

## Running it

    export ADMIN_TOKEN=$(openssl rand -hex 16)
    stet run    # builds it, and serves http://127.0.0.1:8080 on a development database

`stet release` builds it for production, where `DATABASE_URL` names a Postgres 14 or later, and `HOST`, `PORT` and `HOSTS` say where it listens and what it's called. `ADMIN_TOKEN` always signs in as the first manager.

In a second shell with the same `ADMIN_TOKEN`, on an empty database:

```sh
api() { curl -s -X "$2" "127.0.0.1:8080$3" -H "Authorization: Bearer $1" ${4:+--json "$4"}; echo; }
api $ADMIN_TOKEN POST /accounts '{"name": "Amal", "role": "staff"}'
api $ADMIN_TOKEN POST /accounts '{"name": "Omar", "role": "contractor"}'
AMAL=$(api $ADMIN_TOKEN POST /accounts/2/token | cut -d'"' -f4)
OMAR=$(api $ADMIN_TOKEN POST /accounts/3/token | cut -d'"' -f4)
api $ADMIN_TOKEN PUT /kiosks/K-101 '{"terminal": "T1"}'
api $ADMIN_TOKEN POST /terms '{"call_out_fee": 150, "printer_labor": 200, "scanner_labor": 250,
  "screen_labor": 300, "repair_hours": 4, "guarantee_days": 30, "delay_credit_per_hour": 10}'

api $AMAL POST /work-orders '{"reported_at": "2026-01-05T08:00:00+04:00",
  "faults": [{"kiosk": "K-101", "component": "printer", "symptom": "jam"}]}'
api $AMAL POST /access-denials '{"kiosk": "K-101", "reason": "Gate closed",
  "started_at": "2026-01-05T09:00:00+04:00", "ended_at": "2026-01-05T10:00:00+04:00"}'
api $OMAR POST /visits '{"arrived_at": "2026-01-05T14:00:00+04:00", "left_at": "2026-01-05T15:30:00+04:00",
  "work": [{"fault_id": 1, "repaired_at": "2026-01-05T15:00:00+04:00"}]}'
api $AMAL POST /faults/1/confirm '{"visit_id": 1}'

api $OMAR POST /invoices '{"number": "INV-1", "lines": [
  {"kind": "call_out", "item_id": 1, "amount": 150}, {"kind": "labor", "item_id": 1, "amount": 200}]}'
api $ADMIN_TOKEN POST /invoices/1/approve
```

The repair took seven hours, of which four were allowed and one was paused, so the last reply is `{"approved":350.00,"delay_credit":20.00,"labor_recovered":0.00,"parts_recovered":0.00,"payment":330.00,"credit_carried":0.00}`.

## Routes

Amounts are dirhams, and times are RFC 3339. A field marked `?` may be left out, and `reported_at`, `started_at` and the time that ends a denial then default to now. A manager may do all that staff may. To retry a write safely, send an `idempotency-key` header. An error is `{"error", "code"?, "field"?}`.

| Who | Route | Body |
|-|-|-|
| Manager | `POST /accounts`, `GET /accounts` | `name`, `role`: `contractor`, `staff` or `manager` |
| Manager | `POST` or `DELETE /accounts/:id/token` | Only account 1 may issue a token for another manager, and any other manager gets 403. See [below](#when-a-manager-leaves) |
| Manager | `PUT /kiosks/:code` | `terminal`. Both are capitals, digits and hyphens |
| Manager | `POST /terms` | As above |
| Manager | `PUT /parts/:code` | `component`, `price`, and `warranty_days` from 0 to 3,650. A code is spelled like a kiosk's. Changing the component gets 409 `component_changed` |
| Staff | `POST /work-orders` | `reported_at?`, and up to 200 `faults`: `kiosk`, `component`, `symptom`, `note?`. Each is found to be `new`, a `repeat` or `already_reported` |
| Staff | `POST /access-denials` | `kiosk`, `started_at?`, `ended_at?`, `reason?` |
| Staff | `POST /access-denials/:id/end` | `ended_at?` |
| Contractor | `POST /visits` | `arrived_at`, `left_at`, and up to 200 items of `work`: `fault_id`, `repaired_at?`, `note?`, `parts?` |
| Contractor | `POST /visits/:id/extend` | `arrived_at` and `left_at` of a technician whose time overlaps or touches this visit, and no other |
| Contractor | `POST /visits/:id/work` | One more item of work |
| Staff | `POST /faults/:id/confirm` or `/reject` | `visit_id` |
| Staff | `POST /faults/:id/unconfirm` | `visit_id` of the confirmed repair. See [below](#taking-back-a-confirmation) |
| Staff | `POST /faults/:id/cancel`, `DELETE /visits/:id`, `DELETE /access-denials/:id` | For what was entered by mistake |
| Staff | `DELETE /visits/:id/work/:fault_id` | Strikes one item of work and its fittings, as if never logged. The visit keeps its other work, its times and its fee, paid or not. A confirmed or rejected item gets 409 `work_decided`, and failing that, a visit's only item gets 409 `only_work` |
| Contractor | `POST /invoices` | `number`, and up to 2,000 `lines`: `kind`, `item_id`, `amount`. The item of a `call_out` is a visit, of `labor` a fault, and of a `part` a fitting |
| Manager | `POST /invoices/:id/approve` | `payment_at_most?`, or no body. If the payment would be larger, the answer is 409 `payment_changed`, and nothing changes. Any query parameter gets 400 |
| Manager | `POST /invoices/:id/reject` | `reason` |

Any component can be `dead`, `damaged` or `other`. A `printer` can also have `jam` or `poor_print`, a `scanner` `no_read`, and a `screen` `no_touch` or `poor_picture`.

An item of work that claims a repair may list up to 10 different codes as its `parts`. Each becomes a *fitting*, with the price and warranty in force at `repaired_at`. A bad list gets 400, with the code `unknown_part`, `wrong_component` or `parts_without_repair` if that's why. Wherever work is shown, its `parts` have each fitting's `id`, `part`, `price` and `warranty_days`.

A fitting is paid for once staff confirm its own repair, even if the fault is a repeat. It's a `failed_repair` if they reject that repair or close the fault at another. It's `under_warranty` if an earlier confirmed repair fitted the same part in that kiosk, and that warranty hadn't run out.

Visits that are less than 60 minutes apart are one stay, also through a chain of such visits. A stay earns one call-out fee, which can be billed under any of its visits.

A false alarm earns the trip that it caused, and no more. Once a fault is canceled, work can be logged for it only if no visit lists it. Otherwise a new visit or added work gets 409 `not_open`. Visits that were already logged keep their fees.

Anyone who's signed in may read these:

| `GET` | Shows |
|-|-|
| `/open-faults` | The open faults in each terminal, with their clocks |
| `/delay-credits` | Each kiosk's downtime, delay and credit, and how much has been deducted. `credit_if_rejected` is the credit if staff reject every repair that awaits confirmation |
| `/paid-repeats` | Labor that was paid before its fault was known to be a repeat, and how much of it later payments have recovered |
| `/paid-warranty-parts` | The `parts` that were paid for before they were known to be under warranty, and how much is `recovered` and `outstanding`. It comes off payments as `parts_recovered`, after the credit and the labor. A negative `outstanding` is owed back to the contractor |
| `/invoices/:id` | The payment, and each line's outcome: `accepted`, `over_price`, `repeat`, `unconfirmed`, `canceled`, `failed_repair`, `under_warranty`, `unknown`, `billed_twice` or `already_paid`. Before approval, it's what approving now would give |
| `/faults/:id`, `/work-orders/:id`, `/visits/:id`, `/terms` | One record in full, or every version of the terms |
| `/kiosks`, `/parts`, `/work-orders`, `/visits`, `/access-denials`, `/faults?kiosk=&status=`, `/invoices?status=` | A page of `items`. Pass its `next` as `after`. Parts have today's prices and warranties |

Credits are worked out from the whole history each time. With 1,000 kiosks and 100,000 late faults, a report or an approval took 1 to 2 s, and an approval about 1 s more if it recorded half of that delay as deducted. One kiosk's cost grows with its faults times its denials, and in a report it has to fit in 250 ms. With 2,000 faults and 8,000 denials it took 60 ms. Stays are worked out from every visit, and 200,000 visits added 0.1 s to the check of an invoice. Warranties are worked out afresh too. With 220,000 fittings, checking an invoice took 1 to 5 s, and approving 2,000 parts about 2 s more.

## When a manager leaves

A token works until it's withdrawn or replaced, whoever issued it, and the service doesn't record who did. So, in this order:

1. Change `ADMIN_TOKEN`, if they knew it.
2. Withdraw their own token, and any that's stored for account 1, by `DELETE /accounts/1/token`. That leaves `ADMIN_TOKEN` working.
3. As account 1, replace or withdraw every other manager's token that they could have issued or seen. Earlier builds let any manager issue one, so that's all that date from those builds, including for accounts that they added.
4. Replace the tokens that they could have issued for staff and contractors.

## Deducted credit

A repair that awaits confirmation puts off credit that hasn't been deducted. Credit that has been deducted stays deducted until staff confirm the repair, and isn't set against what any other fault owes. What would come back shows as a negative `credit_carried`, net of any credit that the invoice couldn't cover.

Each approval records which seconds of each kiosk's delay it deducted. **If an approval covered only part of the credit, or came before this record was kept, what it deducted counts for the oldest delay first,** across all kiosks, and a second that's partly covered counts whole.

For approvals from before the record, that includes delay which a claimed repair had put off. If that's the oldest, the next approval deducts as much again for later delay, and it comes back once staff confirm the repair. So decide the repairs that are waiting before you upgrade, and stop the older builds first.

## Taking back a confirmation

`/unconfirm` leaves the fault as if that repair had never been confirmed. It awaits confirmation again, its start moves back to its earliest report, and the repair starts no guarantee or warranty. A refusal is a 409 with the first of these codes that applies, and changes nothing:

| Code | Why |
|-|-|
| `not_confirmed` | The fault has no confirmed repair on that visit |
| `came_back` | A later fault has been opened for the same kiosk, component and symptom, even if it was canceled |
| `repair_paid` | An approved invoice paid something for the fault's labor or that repair's parts. A call-out fee doesn't count |

If another part was recovered under that repair's warranty alone, the next approval gives the money back, as a negative `parts_recovered`. Builds from before this route can't check an invoice while that's owed, so stop them first.

## Late paperwork

If a fault comes back before staff have confirmed its repair, that repair counts as failed. They can still confirm it, if it was the last one before a report and they haven't rejected it. The fault then closes at that repair, and the reports and work from when it came back move to a fault of their own. Its id is on their work orders.

Some things are hard or impossible to put right afterward:

- **Confirm a fault's repairs oldest first.** Confirming a later one first closes the fault. Unless that confirmation can be taken back, the earlier repair stays failed, and the contractor is charged for the time in between, even if the kiosk worked.
- While a fault is closed, its start doesn't move. An earlier report that's entered then is `already_reported`, and only adds to the downtime if the confirmation is taken back. So enter every report before confirming the repair.
- A fault keeps the terms it was opened with. If the terms changed between two of its reports and the later one was entered first, it has the later terms, even once a late confirmation takes that report away. The fault that this opens has the terms at its earliest report. So enter reports oldest first.
- That's one of three ways in which a late and a prompt confirmation can give different clocks, repeats or charges. The others are that an earlier report that's entered before the confirmation moves the fault's start, and that a visit that's logged before it keeps its fee.
- Parts can't be added to work or changed. Until staff confirm or reject that work, they can strike it so that it's logged again. If it's the visit's only work, they have to strike the visit, which they can't once its fee is paid. Work from before there was a price list has no parts, so **the warranties of those parts still have to be checked by hand.**
- Fees that were already approved stand, even if their visits now prove to be one stay. They aren't recovered, but that stay earns no further fee.

## What's proved, and what's only tested

**Proved.** Proofs cover the calculations, given the records that are passed to them. Finding those records, such as earlier payments, confirmed fittings and the amounts still to recover, is only tested. So is saving or showing each answer.

Faults and visits:

- A report joins the oldest fault of its kind that was unrepaired at the report's time, if there is one.
- A report shows a repeat exactly when its time is under any earlier repair's guarantee, however late it's entered. This supposes that the earlier faults were repaired one after another, which the database checks.
- A repair qualifies for a late confirmation exactly when it's the last one at or before one of its fault's reports. The fault came back at the first report from that repair on. Refusing a rejected repair, and moving the reports and work, are only tested.
- Two visits are one stay exactly when every gap between them is under 60 minutes.
- Terms and prices are only looked up for the time when the report, visit or repair happened, however late it's entered. That the lookup gives the right price is only tested.

Clocks and delay:

- A fault's clock runs from its `reported_at` to its repair, even one that still awaits confirmation, or else to now. It's paused exactly while access was denied, and a repeat goes on from the time that the earlier fault used. The seconds that are shown for a fault follow from that. Moving `reported_at` back, choosing which claimed repair counts, and `due_at` are only tested.
- A kiosk's downtime counts each second once, however many faults overlap. Each fault counts over the same period as its clock, including pauses, so a claimed repair ends its downtime while it's still listed in `/open-faults`.
- A kiosk's delay is the downtime in which access wasn't denied and one of the faults had used up its time. Its credit prices each such second at the rate then in force, and is rounded down to a fils. That the totals cover every kiosk's whole history is only tested.
- A denial never adds to the delay, supposing that it leaves the time that repeats start from unchanged. Its effect on that time is only tested.

Invoice lines:

- No labor is paid for a fault that's marked as a repeat, or whose repair isn't confirmed.
- No part is paid for unless its own repair is confirmed and it isn't under warranty. It's under warranty exactly when an earlier confirmed fitting of the same part, in the same kiosk, had a warranty that hadn't run out.
- A stay's fee, a fault's labor or a fitting is paid on one line at most, and not if an earlier invoice paid it. That holds whichever of a stay's visits is billed.
- The first line for anything that's earned and unpaid gets what it billed, up to its price.
- The reason that a line is given is true. Which one is shown when several apply is partly proved for parts, and otherwise only tested.

Payments:

- A payment is the approved lines less the credit and the recovered labor and parts, and is never negative.
- Nothing is paid out until what was paid for repeats' labor and for parts under warranty has been recovered, and no more than that is taken. Parts are recovered last.
- If more was recovered for parts than is now owed, all of the excess is given back. It first covers any credit or labor that's owed.
- The credit that was deducted before, what's deducted now and what's carried add up to what has accrued.
- The credit that's due for a kiosk is for the seconds that are late even if claimed repairs hold, and the deducted ones that would be late if they were rejected. So claiming a repair for delay that has been deducted takes nothing off it. Nothing is paid out until all that's due has been deducted, and no approval deducts past that. Recording which seconds were deducted, taking the oldest first, working out the delay without the claimed repairs, and adding up the kiosks are only tested.
- A negative `delay_credit` gives back no more than would be due back if staff rejected every unconfirmed repair. Working out that limit is only tested.
- Every approval that has a `payment_at_most` checks the payment against it, and is refused if the payment is larger. Reading that figure, refusing a query, and that a payment within it is approved, are only tested.

**Checked at run time,** by the database, whichever route writes:

- Visits don't overlap or shrink, and a fault isn't opened until the last of its kind is repaired or canceled.
- When a report is dated inside a guarantee that's on record, its fault is marked as a repeat, and it stays marked.
- A fault is only recorded as repaired if staff confirmed that repair, and a canceled one isn't reopened. A repaired one is only reopened if its confirmation is gone, no later fault of its kind exists, and neither its labor nor that repair's parts were paid for. A fault's start only moves back, and only while it's open. A new denial is in the name of staff.
- Work is only added for a canceled fault if no other visit lists it.
- Work only moves to a later fault of the same kind, and only if its visit began after the confirmed repair.
- When a line is paid, the charge hasn't been paid before, nor has any other visit of its stay, and it gets no more than was billed or than the price on record. Labor was confirmed, isn't a repeat, and was reported outside every earlier guarantee. A part's repair was confirmed, and no earlier confirmed fitting's warranty covers it.
- A fitting is only added to a repair that staff haven't decided, and one that was paid for isn't deleted. Nor is a repair that staff have confirmed or rejected.
- When an invoice is approved, its total is that of its lines, its payment isn't negative, and it gives back no more for parts than has been recovered. After that neither it nor its lines can change.

**Only tested:** the routes and their SQL, who may call each, whose token a manager may issue, that struck work counts as never logged, refusing a bad list of parts, that a confirmation which was taken back starts no guarantee or warranty, a token that's withdrawn during a write, simultaneous requests, a retry after a lost reply, the upgrade of stored reports, faults, work and invoices, and the largest requests. Two hour-by-hour models are compared with the real routes. One plays orderly weeks of work. The other enters reports, visits and denials late and out of order, with rejections, confirmations that are taken back, cancellations, extended and struck visits, struck work, spare parts, new terms and prices, and approvals in between, and is compared after every step. In other random histories, claiming the repairs of faults whose credit was deducted has to leave the next payment as it was. Two kiosks with the same random history, under one set of terms, have to end with the same clocks, repeats and charges, when one's repairs are confirmed at once and the other's late. That history is entered in order of time, which leaves out the exceptions under [Late paperwork](#late-paperwork).
