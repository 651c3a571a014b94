// The register of kiosks, and the terminal that each stands in.
import error
import json { Json }
import sql { Row }
import server/db { Page, Tx }
import server/http { SignedIn }
import server/owned
import server/row
import server/row_ids { Id }
import server/verbs { Verbs }
import ./access { Bearer, Kiosks, Manager }
import ./texts { Code }

pub fn add_routes(edit router: http.Router<Bearer>) {
  router.query("GET /kiosks", list_kiosks)
  router.change("PUT /kiosks/:code", place_kiosk)
}

pub data Kiosk is Json, Row { id: Id<Kiosks>, code: Text, terminal: Text }

fn list_kiosks(_: SignedIn<Bearer>, edit tx: Tx, paging: owned.Wanted<100>) -> Page<Kiosk> {
  tx.page<Kiosk>(access.kiosks(), "code", paging.page())
}

data Place is Json { terminal: Code }

// Adds a kiosk, or moves it to another terminal.
fn place_kiosk(manager: Manager, edit tx: Tx, code: Code, place: Place) -> Kiosk {
  row.required(tx.execute_one<Kiosk>("""
    insert into {access.kiosks_for(manager)} (code, terminal) values ({code}, {place.terminal})
    on conflict (code) do update set terminal = excluded.terminal returning *
    """))
}

// Looks up a kiosk that a request's body names.
pub fn id_of(edit tx: Tx, code: Code) -> Int {
  tx.one<Int>("select id from {access.kiosks()} where code = {code}")
    else fail error.bad_request("no kiosk has that code", code: "unknown_kiosk")
}
