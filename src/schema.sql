-- What holds for each table today. The server never runs this file. database.stet has the steps
-- that led here, and schema.tests checks that they leave just these columns, constraints, indexes
-- and names of rules.
--
-- The database checks each `rule` before a commit. The step of that name has its exact condition.
-- Two faults are of one kind if they have the same kiosk, component and symptom.

create table account (
  id bigserial primary key,
  name text not null,
  role text not null,
  token_hash bytea unique);

create table kiosk (
  id bigserial primary key,
  code text not null unique,
  terminal text not null);

create table terms (
  id bigserial primary key,
  since timestamptz not null,
  call_out_fee numeric(9, 2) not null,
  printer_labor numeric(9, 2) not null,
  scanner_labor numeric(9, 2) not null,
  screen_labor numeric(9, 2) not null,
  repair_hours int not null,
  guarantee_days int not null,
  delay_credit_per_hour numeric(9, 2) not null);

create table part (
  id bigserial primary key,
  code text not null unique,
  component text not null);

create table part_price (
  id bigserial primary key,
  part_id bigint not null references part,
  since timestamptz not null,
  price numeric(9, 2) not null,
  warranty_days int not null);
create index part_price_by_time on part_price (part_id, since, id);

create table fault (
  id bigserial primary key,
  kiosk_id bigint not null references kiosk,
  component text not null,
  symptom text not null,
  reported_at timestamptz not null,
  last_seen_at timestamptz not null check (last_seen_at >= reported_at),
  labor_price numeric(9, 2) not null,
  repair_hours int not null,
  guarantee_days int not null,
  repaired_at timestamptz check (repaired_at > last_seen_at),
  canceled_at timestamptz,
  canceled_by bigint references account,
  repeat_of bigint references fault check (repeat_of < id),
  check (repaired_at is null or canceled_at is null));
create index fault_by_kind on fault (kiosk_id, component, symptom, id);
create unique index open_once on fault (kiosk_id, component, symptom)
  where repaired_at is null and canceled_at is null;
-- rule fault_starts_unrepaired: A new fault isn't repaired.
-- rule fault_follows_repairs: When a fault is added, every other of its kind is canceled, or is
--   older and was repaired by the time of its report.
-- rule repair_was_confirmed: An update only leaves a fault repaired if staff or a manager confirmed
--   a repair at that time.
-- rule repeat_stays_marked: Once `repeat_of` is set, it doesn't change.
-- rule start_moves_back_until_closed: `reported_at` only moves back, and only while it's open.
-- rule only_unconfirming_reopens: Once `canceled_at` is set, it doesn't change. Nor does
--   `repaired_at`, unless it's cleared with no confirmed work left and no later fault of its kind.
-- rule paid_labor_stays_confirmed: A fault whose labor was paid isn't reopened.

create table work_order (
  id bigserial primary key,
  reported_at timestamptz not null,
  raised_by bigint not null references account);

create table order_line (
  work_order_id bigint not null references work_order,
  position int not null,
  fault_id bigint not null references fault,
  finding text not null,
  note text not null,
  primary key (work_order_id, position));
create index order_line_by_fault on order_line (fault_id);
-- rule repeat_is_marked: If a new line's report is inside a guarantee of its kind, its fault is
--   marked as a repeat.
-- rule moved_repeat_is_marked: The same goes for a line that's updated.

create table visit (
  id bigserial primary key,
  arrived_at timestamptz not null,
  left_at timestamptz not null check (arrived_at < left_at),
  call_out_fee numeric(9, 2) not null,
  logged_by bigint not null references account,
  constraint one_visit_at_a_time exclude using gist (tstzrange(arrived_at, left_at, '[]') with &&));
create index visit_by_arrival on visit (arrived_at);
create index visit_by_departure on visit (left_at);
-- rule visit_only_grows: An update never makes a visit begin later or end sooner.

create table work (
  visit_id bigint not null references visit on delete cascade,
  fault_id bigint not null references fault,
  repaired_at timestamptz,
  note text not null,
  verdict text,
  decided_by bigint references account,
  decided_at timestamptz,
  primary key (visit_id, fault_id));
create index work_by_fault on work (fault_id, repaired_at);
-- rule false_alarm_earns_one_trip: Work is only added for a canceled fault if no other visit lists
--   it.
-- rule work_moves_past_a_repair: Work only moves to a later fault of the same kind, and only if its
--   visit began after the old fault's repair and ended after the new one's report.
-- rule decided_work_is_kept: Work that has a verdict isn't deleted, even along with its visit.

create table fitting (
  id bigserial primary key,
  visit_id bigint not null,
  fault_id bigint not null,
  kiosk_id bigint not null,
  repaired_at timestamptz not null,
  part text not null references part (code),
  price numeric(9, 2) not null,
  warranty_days int not null,
  foreign key (visit_id, fault_id) references work on update cascade on delete cascade,
  unique (fault_id, visit_id, part));
create index fitting_by_visit on fitting (visit_id);
create index fitting_by_place on fitting (kiosk_id, part, repaired_at);
-- rule fitting_comes_with_a_repair: A new fitting has its work's kiosk and time of repair, and that
--   work has no verdict.

create table denial (
  id bigserial primary key,
  kiosk_id bigint not null references kiosk,
  started_at timestamptz not null,
  ended_at timestamptz check (ended_at >= started_at),
  reason text not null,
  recorded_by bigint not null references account);
create index denial_by_kiosk on denial (kiosk_id);
-- rule denial_is_by_staff: A new denial is in the name of staff or a manager.

create table invoice (
  id bigserial primary key,
  number text not null,
  status text not null default 'submitted',
  billed numeric(18, 2) not null,
  submitted_at timestamptz not null,
  submitted_by bigint not null references account,
  decided_at timestamptz,
  decided_by bigint references account,
  reason text,
  approved numeric(18, 2),
  delay_credit numeric(18, 2),
  labor_recovered numeric(18, 2) not null default 0 check (labor_recovered >= 0),
  parts_recovered numeric(18, 2) not null default 0,
  payment numeric(18, 2),
  credit_carried numeric(18, 2),
  constraint invoice_check check (
    payment >= 0 and payment = approved - delay_credit - labor_recovered - parts_recovered),
  check ((status = 'approved') = (payment is not null)));
create unique index numbered_once on invoice (number) where status <> 'rejected';
-- rule invoice_starts_undecided: A new invoice is `submitted`.
-- rule invoice_is_decided_once: Only an invoice that's `submitted` is updated.
-- rule approval_adds_up: When it's approved, every line has been decided, and `approved` is their
--   total.
-- rule parts_given_back_were_recovered: An update gives back no more for parts than all invoices
--   have recovered.

create table invoice_line (
  invoice_id bigint not null references invoice,
  position int not null,
  kind text not null,
  item_id bigint not null,
  amount numeric(9, 2) not null,
  outcome text,
  approved numeric(9, 2) check (approved between 0 and amount),
  primary key (invoice_id, position));
create unique index paid_once on invoice_line (item_id, kind) where approved > 0;
create index invoice_line_by_item on invoice_line (item_id);
-- rule line_starts_undecided: A new line has no `approved`, and its invoice is `submitted`.
-- rule line_is_decided_once: A line that has an `approved` isn't updated.
-- rule line_is_kept: No line is deleted.
-- rule call_out_was_earned: At all times, a paid fee's visit exists, and its fee is at least what
--   was paid. So that visit can't be deleted.
-- rule stay_is_paid_once: When a fee is paid, no other visit of its stay has been paid one.
-- rule labor_was_earned: When labor is paid, its fault is repaired, was reported outside every
--   guarantee of its kind, and has a price of at least what's paid.
-- rule repeat_earns_no_labor: When labor is paid, its fault isn't marked as a repeat.
-- rule part_was_confirmed: At all times, a paid part's fitting exists, its work is confirmed, and
--   its price is at least what was paid. So that confirmation can't be taken back.
-- rule warranty_part_is_free: When a part is paid for, no earlier confirmed fitting's warranty
--   covers it.

create table deducted_delay (
  id bigserial primary key,
  kiosk text not null references kiosk (code),
  started_at timestamptz not null,
  ended_at timestamptz not null check (started_at < ended_at));
