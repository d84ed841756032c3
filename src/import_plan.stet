// Works out what importing a sheet would do, for its preview.
import unicode
import server/members { Member, Members }
import ../share/looks { look_key }
import ../share/roster { Change, ChangeKind, Changes, Roster, max_changes }
import ../share/sheet_layout { Column, Mistake, max_people }
import ./address { member_at }
import ./entry_ids { numbered, unnumbered }
import ./sheet_cells { quoted }
import ./sheet_reader { Row, Sheet }
import ./state { State, UserName }

const most_mistakes_listed = 50

// `id` is the person's user id.
pub type Step =
  | invite(roster: Roster)
  | change(id: Text, before: Roster, after: Roster)
  | keep(id: Text, roster: Roster)
  | skip(id: Text)

// One person's part of a plan. For someone who is listed, `name` is the camp's and not the sheet's.
pub data PlanLine { email: Text, name: UserName, step: Step }

// All that an import would do. The page passes this back, so what's saved is what was shown.
pub type Plan = List<PlanLine> where it.size <= max_people

pub data KeptName { name: Text, in_sheet: Text }

// The last three lists are of people. `namesakes` are new, and share someone else's name.
pub data Preview {
  plan: Plan,
  ignored_columns: List<Text>,
  kept_names: List<KeptName>,
  missing: List<Text>,
  losing_roster: List<Text>,
  namesakes: List<Text>,
}

pub type Verdict = ready(Preview) | stopped(mistakes: List<Mistake>, more: Int)

pub fn check(sheet: Sheet, db: State, accounts: Members) -> Verdict {
  var mistakes = copy sheet.mistakes, lines = List<PlanLine>()
  for row in sheet.rows {
    line = line_for(row, sheet, db, member_at(accounts, row.email), edit mistakes) else continue
    lines.push(line)
  }

  if not mistakes.is_empty() {
    mistakes.sort_by(it => (it.row else 0, it.column.map(column => Int(column)) else -1))
    listed = min(mistakes.size, most_mistakes_listed)
    return :stopped(mistakes[..listed].list(), mistakes.size - listed)
  }

  :ready(Preview {
    ignored_columns: sheet.ignored,
    kept_names: kept_names(sheet.rows, lines),
    missing: missing_from(lines, db),
    losing_roster: lines
      .filter(it => it.step is :change(_, _, after) and after.is_blank())
      .map(it => it.name),
    namesakes: namesakes(sheet.rows, lines, db),
    plan: lines,
  })
}

// Returns none only after adding to `mistakes`.
fn line_for(
  row: Row,
  sheet: Sheet,
  db: State,
  member: Member?,
  edit mistakes: List<Mistake>,
) -> PlanLine? {
  // The accounts are read first, so one has no name if it has only just been withdrawn.
  listed = member else return newcomer(row, sheet, edit mistakes)
  id = listed.id
  name = db.names.get(id) else return newcomer(row, sheet, edit mistakes)
  if db.disabled.has(id) {
    return PlanLine { email: listed.name, name, step: :skip(id) }
  }

  before = db.roster_of(id)
  after = try roster_after(row, sheet, before, edit mistakes)
  step: Step = if after.has_same_entries(before) {
    :keep(id, before)
  } else {
    :change(id, before, after)
  }

  PlanLine { email: listed.name, name, step }
}

fn newcomer(row: Row, sheet: Sheet, edit mistakes: List<Mistake>) -> PlanLine? {
  roster = roster_after(row, sheet, Roster {}, edit mistakes)
  email = address.for_newcomer(row.email) catch e {
    mistakes.push(Mistake { row: row.number, column: :email, reason: e.reason })
    return none
  }

  name = UserName.of(row.name)
  if name is none {
    reason = "{quoted(row.email)} is a new address, so it needs a name, of up to 100 characters."
    mistakes.push(Mistake { row: row.number, column: :full_name, reason })
  }

  PlanLine { email, name: try name, step: :invite(try roster) }
}

// Replaces each part of the roster that the sheet has a column for.
fn roster_after(row: Row, sheet: Sheet, before: Roster, edit mistakes: List<Mistake>) -> Roster? {
  var changes = before.changes.filter(change => not sheet.columns.has(column_for(change.kind)))
  for kind in ChangeKind.all {
    for dates in row.stretches(kind) { changes.push(Change { id: unnumbered, kind, dates }) }
  }

  if changes.size > max_changes {
    mistakes.push(Mistake {
      row: row.number,
      column: column_for(if row.leave.size >= row.extra.size { :leave } else { :extra }),
      reason: "A roster holds up to {max_changes} stretches of leave and extra nights, and this would make {changes.size}.",
    })

    return none
  }

  numbered(Roster {
    rotations: if sheet.columns.has(:rotation) { row.rotations } else { before.rotations },
    changes,
    last_night: if sheet.columns.has(:last_night) { row.last_night } else { before.last_night },
  })
}

table column_for(kind: ChangeKind) -> Column {
  :leave => :leave
  :extra => :extra
}

// ## What the preview points out
// Each of `lines` comes from the row at the same position.

fn kept_names(rows: [Row], lines: [PlanLine]) -> List<KeptName> {
  var kept = List<KeptName>()
  for i, line in lines {
    in_sheet = rows[i].name
    if not in_sheet.is_empty() and unicode.nfc(in_sheet) != unicode.nfc(unicode.trim(line.name)) {
      kept.push(KeptName { name: line.name, in_sheet })
    }
  }

  kept
}

fn missing_from(lines: [PlanLine], db: State) -> List<Text> {
  in_sheet = Set.of(lines.filter_map(line => line.step.listed_id()))
  db.rosters.all()
    .keys()
    .filter(id => not in_sheet.has(id) and not db.disabled.has(id))
    .filter_map(id => db.names.get(id))
    .sorted()
}

// This is none for someone who is new.
pub fn Step.listed_id(self) -> Text? {
  match self {
    :invite(_) => none
    :change(id, _, _) | :keep(id, _) | :skip(id) => id
  }
}

fn namesakes(rows: [Row], lines: [PlanLine], db: State) -> List<Text> {
  var uses = Map<Text, Int>()
  for name in db.names.all().values() { uses.get_or_insert(look_key(name), 0) += 1 }
  for row in rows { uses.get_or_insert(look_key(row.name), 0) += 1 }

  // A new person's own row is one use.
  lines
    .filter(line => line.step is :invite(_) and uses[look_key(line.name)] > 1)
    .map(line => "{line.name} ({line.email})")
}
