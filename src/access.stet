// Who may see and do what. An export that takes `Staff` is for managers. The others get their rows
// from these functions, and don't test the user themselves.
import server/backend { User }
import ./state { SavedRoster, State }

// A roster says when someone's house is empty, so a worker sees only their own.
pub fn own_roster(db: State, user: User) -> SavedRoster? { db.rosters.get(user.id) }
