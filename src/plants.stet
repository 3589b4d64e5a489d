// The admin's routes, which set up plants.
import error
import json { Json }
import sql { Row }
import server/db { Tx }
import server/http { Created, Staff }
import server/row_ids { Id }
import server/verbs { Verbs }
import ./access { Plants }

pub fn add_routes(edit router: http.Router<Text>) { router.change("POST /plants", add_plant) }

pub type Name = Text where 1 <= it.char_count() <= 100

data NewPlant is Json { name: Name }
data Plant is Json, Row { id: Id<Plants>, name: Text }

fn add_plant(admin: Staff<Text>, edit tx: Tx, new: NewPlant) -> Created<Plant> {
  added = tx.execute_one<Plant>("""
    insert into {access.all_plants(admin)} (name) values ({new.name})
    on conflict (name) do nothing returning *
    """)
  Created(added else fail error.conflict("A plant has that name already.", code: "name_taken"))
}
