// Questions that haven't been opened. Only managers see them.
import calls { Edit, Seen }
import server/backend { Staff, Tx }
import ../share/wording { Wording }
import ./state { SavedDraft, State }

pub data DraftQuestion { key id: Text, wording: Wording }

export query list(_: Staff, db: State) -> List<DraftQuestion> {
  db.drafts.all()
    .reversed()
    .map(row => DraftQuestion { id: row.key(), wording: row.value().wording })
}

export query one(_: Staff, db: State, id: Text) -> DraftQuestion { find(db, id) }

export mutation add(_: Staff, edit db: State, edit tx: Tx, wording: Wording) -> Text {
  id = tx.new_id()
  db.drafts.insert(id, SavedDraft { wording })
  id
}

export mutation update(_: Staff, edit db: State, id: Text, change: Edit<Wording>) -> Wording {
  wording = change.over(find(db, id).wording)
  db.drafts.put(id, SavedDraft { wording })
  wording
}

export mutation delete(_: Staff, edit db: State, seen: Seen<DraftQuestion>) {
  seen.check_unchanged(find(db, seen.value.id))
  db.drafts.remove(seen.value.id)
}

pub fn find(db: State, id: Str) -> DraftQuestion {
  if db.questions.has(id) {
    fail calls.not_found("That question has already been opened.")
  }

  saved = db.drafts.get(id) else fail calls.not_found("That draft has been deleted.")
  DraftQuestion { id, wording: saved.wording }
}
