// Checks that schema.sql describes just what the migrations leave.
import keys
import sql
import server/scenarios
import server/test_db
import ./main
import ./scenes { with_server }

with scenarios
with Keys, keys.KeyChecks = scenes.test_keys()

const described: Sql = embed "schema.sql"
const described_text: Str = embed "schema.sql"

// Returns the rows of a query that has one column.
fn texts(query: Sql) -> List<Text> { test_db.rows(query).filter_map(row => copy row[0]) }

// Returns a line for each column, constraint and index, leaving out the library's own tables.
fn definitions() -> List<Text> {
  lines = texts("""
    with own as (
      select oid, relname from pg_class
      where relnamespace = 'public'::regnamespace and relkind = 'r'
        and relname not in ('acted_once', 'st_rule_turns', 'st_step'))
    select concat_ws(' ', relname, attname, format_type(atttypid, atttypmod),
      case when attnotnull then 'not null' end, pg_get_expr(adbin, adrelid))
    from own join pg_attribute on attrelid = own.oid and attnum > 0 and not attisdropped
    left join pg_attrdef on adrelid = own.oid and adnum = attnum
    union all
    select concat_ws(' ', relname, pg_get_constraintdef(pg_constraint.oid))
    from own join pg_constraint on conrelid = own.oid and contype <> 't'
    union all
    select pg_get_indexdef(indexrelid) from own join pg_index on indrelid = own.oid
    """)
  lines.sorted()
}

test "schema.sql has the columns, constraints and indexes that the migrations leave" {
  var migrated = List<Text>()
  with_server(() => migrated = definitions())
  expect migrated.has("kiosk code text not null")

  // The server isn't started on this database, since it would migrate it.
  test_db.run(main.main, [], autostart: false, existing: [described], () => {
    expect definitions() == migrated
  })
}

test "schema.sql lists each rule that's in force, under its table" {
  var listed = List<Text>(), table_name = ""
  for line in described_text.lines() {
    if line.strip_prefix("create table ") is some(rest) { table_name = rest.cut(' ').0 }
    if line.strip_prefix("-- rule ") is some(rest) { listed.push("{table_name} {rest.cut(':').0}") }
  }

  with_server(() => {
    // A rule has several triggers, and the first is on its own table.
    in_force = texts("""
      select concat_ws(' ', tgrelid::regclass, substring(tgname from '^st_rule_(.*)_1$'))
      from pg_trigger where tgname ~ '^st_rule_.*_1$'
      """)
    expect in_force.has("invoice_line line_is_kept") and listed.sorted() == in_force.sorted()
  })
}
