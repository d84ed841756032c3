// The camp's name and its time zone.
import calls { Edit }
import time { Date }
import server/backend { Now, Staff, User }
import ../share/camp_zone { CampZone }
import ./camp_clock
import ./state { CampName, State }

pub data Settings { name: CampName, zone: CampZone }

fn current(db: State) -> Settings { Settings { name: db.camp_name, zone: db.camp_zone } }

export query settings(_: User, db: State) -> Settings { current(db) }

export query today(_: User, db: State, now: Now) -> Date { camp_clock.today(db.camp_zone, now) }

export mutation save(_: Staff, edit db: State, change: Edit<Settings>) -> Settings {
  typed = change.over(current(db))
  db.camp_name = typed.name
  db.camp_zone = typed.zone
  typed
}
