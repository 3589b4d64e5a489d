// Tracks a process plant's alarms, and summarizes their floods. Any number of copies can share the
// database. NOTES.md has the rules that must always hold.

import cores
import keys
import settings
import system
import server/config
import server/db { Db, Tx }
import server/http
import server/verbs
import ./access
import ./database
import ./plants
import ./alarms
import ./events
import ./summaries
import ./first_out
import ./floods
import ./flood_acknowledgement
import ./searches
import ./frequent_alarms
import ./periods
import ./lines { Lines }
import ./copies
import ./latches

// A first-out is chosen only under its plant's lock. That no batch is half done then relies on each
// write holding that lock too, which turns.tests checks in "admitting a writer takes the plant's
// lock, so its writes take turns across copies".
claim before first_out.choose(_) inside db.transaction, verbs.change_once {
  Tx.lock(_, _) returned _
}

// Events and periods change floods only in their turn, where a latch knows of them.
claim before floods.regroup(_, _, _, _, _) inside lines.in_turn {
  copies.writes_ended_to(_, _, _) returned _
}

fn add_routes(edit router: http.Router<Text>) {
  plants.add_routes(edit router)
  alarms.add_routes(edit router)
  flood_acknowledgement.add_routes(edit router)
  events.add_routes(edit router)
  summaries.add_routes(edit router)
  searches.add_routes(edit router)
  frequent_alarms.add_routes(edit router)
  periods.add_routes(edit router)
  router.background(latches.latch_when_due)
  router.background(copies.report_until_stopped)
  router.health("/healthz", () => true)
}

// HOSTS lists the names that the server answers to, and DATABASE_URL names the database.
fn main() {
  system.private_file_modes()  // so that this machine's other users can't read what it saves
  host = settings.host("HOST") else "127.0.0.1"
  port = settings.port("PORT") else 8080
  admin_token = Keys.get("ADMIN_TOKEN") else fail config.invalid("ADMIN_TOKEN", "it isn't set")
  if not keys.has_min_size(admin_token, 16) {
    fail config.invalid("ADMIN_TOKEN", "it's under 16 bytes, so it could be guessed")
  }

  http_config = http.Config { max_body: 65_536, staff_role: access.admin_rank }

  // Check the settings first, since a migration can't be undone.
  http_config.validate(host)

  // In a flood, many requests write the same rows. So they take turns under their plant's lock (see
  // access.stet), where serializable transactions would conflict and have to run again.
  var opened = db.open_from_settings(db.all_read_committed())
  opened.migrate<database.Migrations>()
  opened.track_changes()
  board = with Db = opened { copies.join() }

  // Up to four cores serve requests. They share what's created above, the lines, and the database's
  // connections. Each has its own copy of anything that's created inside this call.
  with Lines = take board {
    cores.each(config.core_count(port), _ => {
      with Db = opened {
        http.serve(
          host,
          port,
          http_config,
          request => access.sign_in(request, admin_token),
          http.json_errors,
          add_routes,
        )
      }
    })

    with Db = opened { copies.leave() }
  }
}
