// The price list of spare parts. As with the terms, a new price or warranty never reaches back.
import error
import json { Json }
import sql { Row }
import server/db { Page, Tx }
import server/http { SignedIn }
import server/owned
import server/row_ids { Id }
import server/verbs { Verbs }
import ./access { Bearer, Manager, Parts }
import ./faults { Component }
import ./money { Price }
import ./terms { Days }
import ./texts { Code }
import ./times

pub fn add_routes(edit router: http.Router<Bearer>) {
  router.query("GET /parts", list_parts)
  router.change("PUT /parts/:code", put_part)
}

pub data Part is Json, Row {
  id: Id<Parts>,
  code: Text,
  component: Component,
  price: Price,
  warranty_days: Days,
}

// Every part, with the price and warranty that were in force at that time.
pub fn in_force(at: Moment) -> sql.Rows<Part> {
  """
    select part.*, version.price, version.warranty_days
    from {access.parts()} cross join lateral (
      select price, warranty_days from {access.part_prices()}
      where part_price.part_id = part.id and since <= {at}
      order by since desc, part_price.id desc limit 1) version
    """
}

fn list_parts(_: SignedIn<Bearer>, edit tx: Tx, paging: owned.Wanted<100>) -> Page<Part> {
  tx.page<Part>(in_force(Clock.now()), "code", paging.page())
}

data Listing is Json { component: Component, price: Price, warranty_days: Days }

// Adds a part, or changes its price and warranty. Its first ones also cover the past.
fn put_part(manager: Manager, edit tx: Tx, code: Code, listing: Listing) -> Part {
  Listing { component, price, warranty_days } = listing
  added = tx.execute_and_count("""
    insert into {access.parts_for(manager)} (code, component) values ({code}, {component})
    on conflict (code) do nothing
    """)
  id = tx.one<Id<Parts>>(
    "select id from {access.parts()} where code = {code} and component = {component}"
  ) else fail error.conflict("a part's component can't be changed", code: "component_changed")

  since = if added == 1 { times.earliest } else { Clock.now() }
  tx.execute("""
    insert into {access.part_prices_for(manager)} (part_id, since, price, warranty_days)
    values ({id}, {since}, {price}, {warranty_days})
    """)
  Part { id, code, component, price, warranty_days }
}
