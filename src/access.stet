// Who may see and do what. An export that takes `Staff` is for managers. The others get their rows
// from these functions, and don't test the user themselves.
import calls
import server/backend { User }
import ./state { Question, SavedRoster, State, Voter }

// A roster says when someone's house is empty, so a worker sees only their own.
pub fn own_roster(db: State, user: User) -> SavedRoster? { db.rosters.get(user.id) }

// Everyone in the camp may see a question once it has been opened.
pub fn question(db: State, id: Str) -> Question {
  db.questions.get(id) else fail calls.not_found("There's no such question.")
}

// Returns none if the user isn't on the question's roll.
pub fn own_place(db: State, user: User, question_id: Str) -> Voter? {
  db.voters.get((question_id, user.id))
}
