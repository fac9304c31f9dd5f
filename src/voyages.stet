// A voyage is one trip to sea. Pieces are reserved for the moorings of a voyage.
import error
import json { Json }
import sql { Row }
import server/db { Page, Tx }
import server/http { Created }
import server/row
import server/row_ids { Id }
import server/verbs { Verbs }
import ./access { Crew, Voyages }
import ./api { Name, Paging }

pub fn add_routes(edit router: http.Router<access.Token>) {
  router.change("POST /voyages", add_voyage)
  router.read("GET /voyages", list_voyages)
}

data NewVoyage is Json { name: Name }
data Voyage is Json, Row { id: Id<Voyages>, name: Text }

fn add_voyage(crew: Crew, edit tx: Tx, new: NewVoyage) -> Created<Voyage> {
  Created(
    row.required(
      tx.execute_one<Voyage>(
        "insert into {access.voyages(crew)} (name) values ({new.name}) returning *"
      )
    )
  )
}

fn list_voyages(crew: Crew, paging: Paging) -> Page<Voyage> {
  db.page<Voyage>(access.voyages(crew), "id", paging.page())
}

pub fn check_exists(crew: Crew, edit tx: Tx, id: Int) {
  if tx.find<Voyage>(access.voyages(crew), id) is none {
    fail error.new(404, "there's no voyage {id}")
  }
}
