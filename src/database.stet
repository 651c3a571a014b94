// The history of the tables, oldest step first. Later steps replace parts of earlier ones, so read
// schema.sql for what holds today.
import server/db
import server/db_rules
import server/idempotency_sql

pub type Migrations {}

// At startup the server runs any of these that it hasn't run before. To change a table, add a step
// at the end, and bring schema.sql up to date. Never edit a step that has run.
pub Migrations is db.Schema {
  steps = [
    // Another app has another id, so neither starts on the other's database.
    db.app_id("1a11efd1b118c348"),
    idempotency_sql.create_table,
    db.step(
      "create_account",
      """
        create table account (
          id bigserial primary key,
          name text not null,
          role text not null,
          token_hash bytea unique);
        insert into account (name, role) values ('admin', 'manager')
        """,
    ),
    db.step(
      "create_kiosk",
      """
        create table kiosk (
          id bigserial primary key,
          code text not null unique,
          terminal text not null)
        """,
    ),
    db.step(
      "create_terms",
      """
        create table terms (
          id bigserial primary key,
          since timestamptz not null,
          call_out_fee numeric(9, 2) not null,
          printer_labor numeric(9, 2) not null,
          scanner_labor numeric(9, 2) not null,
          screen_labor numeric(9, 2) not null,
          repair_hours int not null,
          guarantee_days int not null,
          delay_credit_per_hour numeric(9, 2) not null)
        """,
    ),
    db.step(
      "create_work_order",
      """
        create table fault (
          id bigserial primary key,
          kiosk_id bigint not null references kiosk,
          component text not null,
          symptom text not null,
          reported_at timestamptz not null,
          last_seen_at timestamptz not null check (last_seen_at >= reported_at),
          labor_price numeric(9, 2) not null,
          repair_hours int not null,
          guarantee_days int not null);
        create index fault_by_kind on fault (kiosk_id, component, symptom, id);
        create table work_order (
          id bigserial primary key,
          reported_at timestamptz not null,
          raised_by bigint not null references account);
        create table order_line (
          work_order_id bigint not null references work_order,
          position int not null,
          fault_id bigint not null references fault,
          finding text not null,
          note text not null,
          primary key (work_order_id, position));
        create index order_line_by_fault on order_line (fault_id)
        """,
    ),
    db.step(
      "create_visit",
      """
        create table visit (
          id bigserial primary key,
          arrived_at timestamptz not null,
          left_at timestamptz not null check (arrived_at < left_at),
          call_out_fee numeric(9, 2) not null,
          logged_by bigint not null references account,
          constraint one_visit_at_a_time
            exclude using gist (tstzrange(arrived_at, left_at, '[]') with &&));
        create table work (
          visit_id bigint not null references visit on delete cascade,
          fault_id bigint not null references fault,
          repaired_at timestamptz,
          note text not null,
          primary key (visit_id, fault_id));
        create index work_by_fault on work (fault_id, repaired_at)
        """,
    ),
    db.step(
      "close_faults",
      """
        alter table fault
          add repaired_at timestamptz check (repaired_at > last_seen_at),
          add canceled_at timestamptz,
          add canceled_by bigint references account,
          add check (repaired_at is null or canceled_at is null);
        create unique index open_once on fault (kiosk_id, component, symptom)
          where repaired_at is null and canceled_at is null;
        alter table work
          add verdict text,
          add decided_by bigint references account,
          add decided_at timestamptz
        """,
    ),
    db.step(
      "mark_repeats",
      """
        alter table fault add repeat_of bigint references fault check (repeat_of < id)
        """,
    ),
    db.step(
      "create_denial",
      """
        create table denial (
          id bigserial primary key,
          kiosk_id bigint not null references kiosk,
          started_at timestamptz not null,
          ended_at timestamptz check (ended_at >= started_at),
          reason text not null,
          recorded_by bigint not null references account);
        create index denial_by_kiosk on denial (kiosk_id)
        """,
    ),

    // The check on `payment` is invoice_check, which recover_labor and then recover_parts replace.
    db.step(
      "create_invoice",
      """
        create table invoice (
          id bigserial primary key,
          number text not null,
          status text not null default 'submitted',
          billed numeric(18, 2) not null,
          submitted_at timestamptz not null,
          submitted_by bigint not null references account,
          decided_at timestamptz,
          decided_by bigint references account,
          reason text,
          approved numeric(18, 2),
          delay_credit numeric(18, 2),
          payment numeric(18, 2) check (payment >= 0 and payment = approved - delay_credit),
          credit_carried numeric(18, 2),
          check ((status = 'approved') = (payment is not null)));
        create unique index numbered_once on invoice (number) where status <> 'rejected';
        create table invoice_line (
          invoice_id bigint not null references invoice,
          position int not null,
          kind text not null,
          item_id bigint not null,
          amount numeric(9, 2) not null,
          outcome text,
          approved numeric(9, 2) check (approved between 0 and amount),
          primary key (invoice_id, position));
        create unique index paid_once on invoice_line (item_id, kind) where approved > 0
        """,
    ),
    db.step("index_lines", "create index invoice_line_by_item on invoice_line (item_id)"),
    db_rules.always(
      "call_out_was_earned",
      "invoice_line",
      """
        kind <> 'call_out' or coalesce(approved, 0) = 0 or exists (
          select 1 from visit
          where visit.id = invoice_line.item_id and visit.call_out_fee >= invoice_line.approved)
        """,
    ),

    // This goes by the dates and not by `repeat_of`, so that it checks the handlers' verdict.
    db_rules.on_update(
      "labor_was_earned",
      "invoice_line",
      """
        new.kind <> 'labor' or coalesce(new.approved, 0) = 0 or exists (
          select 1 from fault
          where fault.id = new.item_id and fault.repaired_at is not null
            and fault.labor_price >= new.approved
            and not exists (
              select 1 from fault earlier
              where earlier.kiosk_id = fault.kiosk_id and earlier.component = fault.component
                and earlier.symptom = fault.symptom
                and fault.reported_at between earlier.repaired_at
                  and earlier.repaired_at + earlier.guarantee_days * interval '24 hours'))
        """,
    ),
    db_rules.on_update("invoice_is_decided_once", "invoice", "old.status = 'submitted'"),
    db_rules.on_update("line_is_decided_once", "invoice_line", "old.approved is null"),
    db_rules.on_delete("line_is_kept", "invoice_line", "false"),

    // Earlier builds joined a late report to the latest fault, and never let it make a repeat.
    db.step(
      "rejoin_late_reports",
      """
        update order_line set fault_id = moved.fault_id
        from (
          select line.work_order_id, line.position, min(earlier.id) as fault_id
          from order_line line
          join work_order on work_order.id = line.work_order_id
          join fault on fault.id = line.fault_id
          join fault earlier using (kiosk_id, component, symptom)
          where earlier.id < fault.id and work_order.reported_at < earlier.repaired_at
          group by line.work_order_id, line.position) moved
        where order_line.work_order_id = moved.work_order_id
          and order_line.position = moved.position
        """,
    ),
    db.step(
      "mark_late_repeats",
      """
        update fault set repeat_of = found.repeat_of
        from (
          select fault.id, max(earlier.id) as repeat_of
          from order_line line
          join work_order on work_order.id = line.work_order_id
          join fault on fault.id = line.fault_id
          join fault earlier using (kiosk_id, component, symptom)
          where fault.repeat_of is null and line.finding = 'already_reported'
            and earlier.id < fault.id and earlier.repaired_at is not null
          group by fault.id
          having bool_or(work_order.reported_at
            <= earlier.repaired_at + earlier.guarantee_days * interval '24 hours')) found
        where fault.id = found.id
        """,
    ),

    // The proof of `repeats.repeat_of` takes this order as given.
    db_rules.on_insert(
      "fault_follows_repairs",
      "fault",
      """
        not exists (
          select 1 from fault other
          where other.kiosk_id = new.kiosk_id and other.component = new.component
            and other.symptom = new.symptom and other.id <> new.id and other.canceled_at is null
            and (other.id > new.id or other.repaired_at is null
              or other.repaired_at > new.reported_at))
        """,
    ),
    db_rules.on_insert(
      "repeat_is_marked",
      "order_line",
      """
        not exists (
          select 1 from fault
          join work_order on work_order.id = new.work_order_id
          join fault earlier on earlier.kiosk_id = fault.kiosk_id
            and earlier.component = fault.component and earlier.symptom = fault.symptom
          where fault.id = new.fault_id and fault.repeat_of is null
            and work_order.reported_at between earlier.repaired_at
              and earlier.repaired_at + earlier.guarantee_days * interval '24 hours')
        """,
    ),
    db_rules.on_update(
      "repeat_stays_marked",
      "fault",
      "old.repeat_of is null or new.repeat_of = old.repeat_of",
    ),
    db_rules.on_update(
      "repeat_earns_no_labor",
      "invoice_line",
      """
        new.kind <> 'labor' or coalesce(new.approved, 0) = 0 or exists (
          select 1 from fault where fault.id = new.item_id and fault.repeat_of is null)
        """,
    ),

    // The rules about payments and repairs watch updates, so no row may be added already decided.
    db_rules.on_insert("invoice_starts_undecided", "invoice", "new.status = 'submitted'"),
    db_rules.on_insert(
      "line_starts_undecided",
      "invoice_line",
      """
        new.approved is null and exists (
          select 1 from invoice where invoice.id = new.invoice_id and invoice.status = 'submitted')
        """,
    ),
    db_rules.on_insert("fault_starts_unrepaired", "fault", "new.repaired_at is null"),
    db_rules.on_update(
      "approval_adds_up",
      "invoice",
      """
        new.status <> 'approved' or (
          select count(approved) = count(*) and sum(approved) = new.approved
          from invoice_line where invoice_id = new.id)
        """,
    ),
    db_rules.on_update(
      "repair_was_confirmed",
      "fault",
      """
        new.repaired_at is null or exists (
          select 1 from work join account on account.id = work.decided_by
          where work.fault_id = new.id and work.repaired_at = new.repaired_at
            and work.verdict = 'confirmed' and account.role in ('staff', 'manager'))
        """,
    ),

    // This is no longer in force. only_unconfirming_reopens replaced it.
    db_rules.on_update(
      "fault_is_closed_once",
      "fault",
      """
        (old.repaired_at is null or new.repaired_at = old.repaired_at)
          and (old.canceled_at is null or new.canceled_at = old.canceled_at)
        """,
    ),
    db_rules.on_insert(
      "denial_is_by_staff",
      "denial",
      "exists (select 1 from account where id = new.recorded_by and role in ('staff', 'manager'))",
    ),

    // Time that a visit gave up could be logged as another, for a second fee.
    db_rules.on_update(
      "visit_only_grows",
      "visit",
      "new.arrived_at <= old.arrived_at and new.left_at >= old.left_at",
    ),

    // recover_parts replaces this invoice_check.
    db.step(
      "recover_labor",
      """
        alter table invoice
          add labor_recovered numeric(18, 2) not null default 0 check (labor_recovered >= 0),
          drop constraint invoice_check,
          add constraint invoice_check
            check (payment >= 0 and payment = approved - delay_credit - labor_recovered)
        """,
    ),
    db.step(
      "start_at_earliest_report",
      """
        update fault set reported_at = earliest.reported_at
        from (
          select fault_id, min(reported_at) as reported_at
          from order_line join work_order on work_order.id = work_order_id
          group by fault_id) earliest
        where fault.id = earliest.fault_id and earliest.reported_at < fault.reported_at
          and fault.repaired_at is null and fault.canceled_at is null
        """,
    ),
    db_rules.on_update(
      "start_moves_back_until_closed",
      "fault",
      """
        new.reported_at = old.reported_at
          or (new.reported_at < old.reported_at
            and old.repaired_at is null and old.canceled_at is null)
        """,
    ),

    // A late confirmation moves reports and work to another fault.
    db_rules.on_update(
      "moved_repeat_is_marked",
      "order_line",
      """
        not exists (
          select 1 from fault
          join work_order on work_order.id = new.work_order_id
          join fault earlier on earlier.kiosk_id = fault.kiosk_id
            and earlier.component = fault.component and earlier.symptom = fault.symptom
          where fault.id = new.fault_id and fault.repeat_of is null
            and work_order.reported_at between earlier.repaired_at
              and earlier.repaired_at + earlier.guarantee_days * interval '24 hours')
        """,
    ),
    db_rules.on_update(
      "work_moves_past_a_repair",
      "work",
      """
        new.fault_id = old.fault_id or exists (
          select 1 from fault
          join visit on visit.id = new.visit_id
          join fault later on later.kiosk_id = fault.kiosk_id
            and later.component = fault.component and later.symptom = fault.symptom
          where fault.id = old.fault_id and later.id = new.fault_id and later.id > fault.id
            and fault.repaired_at < visit.arrived_at and later.reported_at < visit.left_at)
        """,
    ),
    db.step(
      "index_visit_times",
      """
        create index visit_by_arrival on visit (arrived_at);
        create index visit_by_departure on visit (left_at)
        """,
    ),

    // A stay runs from a visit with none in the hour before it to one with none in the hour after.
    // This isn't an `always`, since a fee stands if its stay is later joined to another.
    db_rules.on_update(
      "stay_is_paid_once",
      "invoice_line",
      """
        new.kind <> 'call_out' or coalesce(new.approved, 0) = 0 or not exists (
          select 1 from invoice_line paid
          where paid.kind = 'call_out' and paid.approved > 0 and paid.item_id = any(array(
            select id from visit
            where id <> new.item_id
              and arrived_at >= (
                select opening.arrived_at from visit opening
                where opening.arrived_at <= (select arrived_at from visit where id = new.item_id)
                  and not exists (
                    select 1 from visit near
                    where near.left_at < opening.arrived_at
                      and near.left_at > opening.arrived_at - interval '60 minutes')
                order by opening.arrived_at desc limit 1)
              and arrived_at <= (
                select closing.arrived_at from visit closing
                where closing.arrived_at >= (select arrived_at from visit where id = new.item_id)
                  and not exists (
                    select 1 from visit near
                    where near.arrived_at > closing.left_at
                      and near.arrived_at < closing.left_at + interval '60 minutes')
                order by closing.arrived_at limit 1))))
        """,
    ),
    db.step(
      "create_part",
      """
        create table part (
          id bigserial primary key,
          code text not null unique,
          component text not null);
        create table part_price (
          id bigserial primary key,
          part_id bigint not null references part,
          since timestamptz not null,
          price numeric(9, 2) not null,
          warranty_days int not null);
        create index part_price_by_time on part_price (part_id, since, id)
        """,
    ),

    // A fitting repeats its work's kiosk and time, which never change, so that warranties have an
    // index.
    db.step(
      "create_fitting",
      """
        create table fitting (
          id bigserial primary key,
          visit_id bigint not null,
          fault_id bigint not null,
          kiosk_id bigint not null,
          repaired_at timestamptz not null,
          part text not null references part (code),
          price numeric(9, 2) not null,
          warranty_days int not null,
          foreign key (visit_id, fault_id) references work on update cascade on delete cascade,
          unique (fault_id, visit_id, part));
        create index fitting_by_visit on fitting (visit_id);
        create index fitting_by_place on fitting (kiosk_id, part, repaired_at)
        """,
    ),
    db_rules.on_insert(
      "fitting_comes_with_a_repair",
      "fitting",
      """
        exists (
          select 1 from work join fault on fault.id = work.fault_id
          where work.visit_id = new.visit_id and work.fault_id = new.fault_id
            and work.repaired_at = new.repaired_at and fault.kiosk_id = new.kiosk_id
            and work.verdict is null)
        """,
    ),
    db_rules.always(
      "part_was_confirmed",
      "invoice_line",
      """
        kind <> 'part' or coalesce(approved, 0) = 0 or exists (
          select 1 from fitting
          join work on work.visit_id = fitting.visit_id and work.fault_id = fitting.fault_id
          where fitting.id = invoice_line.item_id and work.verdict = 'confirmed'
            and fitting.price >= invoice_line.approved)
        """,
    ),

    // This isn't an `always`, since an earlier repair can be confirmed after the payment.
    db_rules.on_update(
      "warranty_part_is_free",
      "invoice_line",
      """
        new.kind <> 'part' or coalesce(new.approved, 0) = 0 or not exists (
          select 1 from fitting
          join fitting earlier on earlier.kiosk_id = fitting.kiosk_id and earlier.part = fitting.part
          join work on work.visit_id = earlier.visit_id and work.fault_id = earlier.fault_id
          where fitting.id = new.item_id and work.verdict = 'confirmed'
            and (earlier.repaired_at, earlier.id) < (fitting.repaired_at, fitting.id)
            and fitting.repaired_at
              <= earlier.repaired_at + earlier.warranty_days * interval '24 hours')
        """,
    ),

    // give_back_parts drops the check that `parts_recovered` isn't negative.
    db.step(
      "recover_parts",
      """
        alter table invoice
          add parts_recovered numeric(18, 2) not null default 0 check (parts_recovered >= 0),
          drop constraint invoice_check,
          add constraint invoice_check check (
            payment >= 0 and payment = approved - delay_credit - labor_recovered - parts_recovered)
        """,
    ),

    // A later fault was judged by this one's repair, and may be marked as its repeat.
    db_rules.on_update(
      "only_unconfirming_reopens",
      "fault",
      """
        (old.canceled_at is null or new.canceled_at = old.canceled_at)
          and (old.repaired_at is null or new.repaired_at = old.repaired_at
            or (new.repaired_at is null
              and not exists (
                select 1 from work where work.fault_id = new.id and work.verdict = 'confirmed')
              and not exists (
                select 1 from fault later
                where later.kiosk_id = new.kiosk_id and later.component = new.component
                  and later.symptom = new.symptom and later.id > new.id)))
        """,
    ),
    db_rules.drop("fault_is_closed_once"),

    // part_was_confirmed does the same for parts.
    db_rules.on_update(
      "paid_labor_stays_confirmed",
      "fault",
      """
        old.repaired_at is null or new.repaired_at is not null or not exists (
          select 1 from invoice_line where kind = 'labor' and item_id = new.id and approved > 0)
        """,
    ),

    // A recovery is given back if the confirmation behind its warranty is taken back.
    db_rules.on_update(
      "parts_given_back_were_recovered",
      "invoice",
      "new.parts_recovered >= 0 or (select sum(parts_recovered) from invoice) >= 0",
    ),
    db.step("give_back_parts", "alter table invoice drop constraint invoice_parts_recovered_check"),
    db.step(
      "create_deducted_delay",
      """
        create table deducted_delay (
          id bigserial primary key,
          kiosk text not null references kiosk (code),
          started_at timestamptz not null,
          ended_at timestamptz not null check (started_at < ended_at))
        """,
    ),
    db_rules.on_delete("decided_work_is_kept", "work", "old.verdict is null"),

    // This isn't an `always`, since the visits from before a cancellation keep their fees.
    db_rules.on_insert(
      "false_alarm_earns_one_trip",
      "work",
      """
        not exists (
          select 1 from fault join work other on other.fault_id = fault.id
          where fault.id = new.fault_id and fault.canceled_at is not null
            and other.visit_id <> new.visit_id)
        """,
    ),
  ]
}
