// The helpers that scenes share. A scene runs inside `play`, from main.tests, and its plain values
// are in share/samples.tests.
//
// `Server.FILE.NAME(…)` makes the call that the page would. A client's `send` sends it and returns
// the result, or fails as it would on the page. `post_call` returns the whole reply.
import calls { Edit, Seen }
import test_tabs { BrowserTab, css }
import server/scenarios {
  Checkpoint, TestClient, anonymous, as_user, becomes_true, checkpoint, stored_rows, wait,
}
import ../share/roster { Roster }
import ../share/roster_form { RosterForm }
import ../share/samples { gym_hours, march, march_question, repeating, three_workers }
import ../share/wording { Wording }
import ./account
import ./drafts
import ./ending
import ./import_plan { Preview }
import ./opening { Plan }
import ./people
import ./questions
import ./reset
import ./roles { Role }
import ./rosters
import ./spreadsheet
import ./voting

// ## People

// The settings in `play` add an admin, who is `signed_in("admin")`.
pub fn signed_in(name: Str) -> TestClient {
  signing_in = Server.account.sign_in("{name}@example.com", "a-password")
  as_user(name).with_login(anonymous().post_call(signing_in))
}

pub fn sign_in_by_form(tab: BrowserTab, name: Str, password: Str) {
  tab.type("Email", "{name}@example.com")
  tab.type("Password", password)
  tab.click("Sign in")
}

// Returns someone whom the admin has invited, and their account's id.
pub fn invited(name: Str, role: Role = :worker) -> (TestClient, Text) {
  (id, code) = only_invited(name, role)
  anonymous().send(Server.reset.set_password(code, "a-password"))
  (signed_in(name), id)
}

// Returns the id of someone who hasn't accepted yet, and the code in their link.
pub fn only_invited(name: Str, role: Role = :worker) -> (Text, Text) {
  (admin, since) = (signed_in("admin"), checkpoint())
  admin.send(Server.people.invite(name, "{name}@example.com", role))
  (id_of(admin, name), mailed_code(name, since))
}

pub fn id_of(staff: TestClient, name: Str) -> Text {
  everyone = staff.send(Server.people.list())
  copy (everyone.first_where(it => it.email == "{name}@example.com") else panic("not listed")).id
}

// Everyone's account and roster, with who last changed it and when.
pub fn saved_people() -> List<Text> {
  accounts = signed_in("admin").send(Server.people.list())
  accounts.map(it => "{it.id} {it.name} {it.email} {it.role.name} {it.is_disabled}")
    + stored_rows("rosters").map(row => "{row.key} {row.value}")
}

// ## Mail

// The text of each mail that they've been sent.
pub fn mail_to(name: Str, since: Checkpoint) -> List<Text> {
  since.outgoing_calls("MAIL {name}@example.com").map(mail => mail.body)
}

// The address of each mail, in alphabetical order, after a wait for any that's on its way.
pub fn mailed(since: Checkpoint, waiting: Duration = 5s) -> List<Text> {
  wait(waiting)
  since.outgoing_calls("MAIL").map(mail => Text(mail.text.words().list()[1])).sorted()
}

// The code in a mail's link to choose a password, or none if it's another kind of mail.
pub fn code_in(mail: Str) -> Text? { Text(try mail.lines()[0].cut('#').1) }

// Waits for a mail to them, and returns the code in the newest.
pub fn mailed_code(name: Str, since: Checkpoint) -> Text {
  expect becomes_true(20s, () => not mail_to(name, since).is_empty())
  [.., newest] = mail_to(name, since) else panic("there's one")
  code_in(newest) else panic("that mail has no link")
}

// Returns the code of each link that they've been mailed, after a wait for any that's on its way.
pub fn links_to(name: Str, since: Checkpoint) -> List<Text> {
  wait(5s)
  mail_to(name, since).filter_map(mail => code_in(mail))
}

// Uses "Forgot your password?", and returns the codes that it mails.
pub fn ask_for_link(name: Str) -> List<Text> {
  since = checkpoint()
  anonymous().send(Server.reset.send_link("{name}@example.com"))
  links_to(name, since)
}

// Returns whether the link lets them choose a password.
pub fn use_link(code: Str) -> Bool {
  anonymous().send(Server.reset.set_password(code, "a-password")) catch e {
    expect e.code == "bad-link"
    return false
  }

  true
}

// ## Rosters

// Returns a worker who has this roster, and their id.
pub fn rostered(name: Str, roster: Roster) -> (TestClient, Text) {
  (worker, id) = invited(name)
  set_roster(id, roster)
  (worker, id)
}

pub fn set_roster(id: Str, roster: Roster) {
  admin = signed_in("admin")
  was = admin.send(Server.rosters.one(id)).roster
  _ = admin.send(Server.rosters.save(id, edited(was, roster)))
}

// What the form sends, if it showed one roster and now has another.
pub fn edited(was: Roster, now: Roster) -> Edit<RosterForm> {
  Edit.of(RosterForm.of(was), RosterForm.of(now))
}

pub fn roster_of(name: Str) -> Roster {
  admin = signed_in("admin")
  admin.send(Server.rosters.one(id_of(admin, name))).roster
}

// From 7 to 22 March, Ann is in camp for 9 nights, Bo for 4 and Cy for 2. Di has a roster, but
// doesn't start until April.
pub data Crew {
  ann: TestClient,
  bo: TestClient,
  cy: TestClient,
  di: TestClient,
  ann_id: Text,
  bo_id: Text,
}

pub fn sample_crew() -> Crew {
  (ann, ann_id) = rostered("ann", repeating(14, 7, "2027-03-01"))
  (bo, bo_id) = rostered("bo", repeating(4, 24, "2027-03-10"))
  (cy, _) = rostered("cy", repeating(7, 7, "2027-03-21"))
  (di, _) = rostered("di", repeating(14, 7, "2027-04-01"))
  Crew { ann, bo, cy, di, ann_id, bo_id }
}

// ## Questions

// Drafts a question, opens it and returns its id.
pub fn opened(wording: Wording) -> Text { opened_by(signed_in("admin"), wording) }

pub fn opened_by(manager: TestClient, wording: Wording) -> Text {
  id = manager.send(Server.drafts.add(wording))
  manager.send(Server.opening.open(seen_plan(manager, id)))
  id
}

pub fn seen_plan(manager: TestClient, id: Str) -> Seen<Plan> {
  Seen.of(manager.send(Server.opening.preview(id)).plan)
}

// Each name on a question's roll, with its weight.
pub fn weights(reader: TestClient, id: Str) -> List<Text> {
  reader.send(Server.questions.roll(id)).map(line => "{line.name} {line.nights}").sorted()
}

// Opens a question on March, to see what today's rosters weigh.
pub fn march_weights() -> List<Text> { weights(signed_in("admin"), opened(march_question())) }

// ## Sheets

pub fn preview_of(manager: TestClient, text: Str) -> Preview {
  :ready(preview) = manager.send(Server.spreadsheet.preview(text)) else panic("it has mistakes")
  preview
}

// Each person's name and step, with their nights in March.
pub fn steps(preview: Preview) -> List<Text> {
  preview.plan.map(line => match line.step {
    :invite(roster) => "{line.name}: new, {roster.nights_within(march())}"
    :change(_, before, after) =>
      "{line.name}: {before.nights_within(march())} to {after.nights_within(march())}"
    :keep(_, _) => "{line.name}: unchanged"
    :skip(_) => "{line.name}: skipped"
  })
}

// Previews a sheet and confirms it, and returns what the preview said of each person.
pub fn import_sheet(manager: TestClient, text: Str) -> List<Text> {
  preview = preview_of(manager, text)
  manager.send(Server.spreadsheet.confirm(preview.plan))
  steps(preview)
}

// Meg has imported `three_workers`, and none of them has accepted. `question` is open, on March.
pub data ImportedCamp { meg: TestClient, admin: TestClient, question: Text, anns_code: Text }

pub fn imported_camp() -> ImportedCamp {
  (meg, _) = invited("meg", :manager)
  since = checkpoint()
  _ = import_sheet(meg, three_workers)
  anns_code = mailed_code("ann", since)
  question = opened(march_question())
  wait(5s)
  ImportedCamp { meg, admin: signed_in("admin"), question, anns_code }
}

pub fn paste(tab: BrowserTab, text: Str) {
  tab.type("Or paste cells from a spreadsheet", text)
  tab.click("Preview")
}

pub fn choose_file(tab: BrowserTab, contents: [u8]) {
  tab.add_file("camp.csv", "text/csv", contents)
  tab.type("Choose a CSV file", "camp.csv")
}

pub fn previewing(manager: TestClient, text: Str) -> BrowserTab {
  tab = manager.open_tab("/rosters/import")
  paste(tab, text)
  tab
}

pub fn confirm(tab: BrowserTab) {
  tab.click("Confirm the import")
  expect tab.address() == "/rosters" and tab.is_visible("The sheet has been imported")
}

// ## Screens

// What's in a column of the table on the screen, counting from 1.
pub fn column(tab: BrowserTab, number: Int) -> List<Text> {
  tab.texts(css("tbody tr > :nth-child({number})"))
}

// How full a bar is drawn, such as "60%". `within` is a selector for the element that it's in.
pub fn bar_width(tab: BrowserTab, within: Str) -> Text {
  style = tab.attribute(css("{within} .bar div"), "style") else ""
  style.replace("width:", "").replace(";", "").trim()
}

// Nothing in the screen's table has to be scrolled to sideways, or spills out of its cell. By
// design, a table juts into the page's margin, and a row's menu button is wider than its cell.
pub fn expect_table_to_fit(tab: BrowserTab) {
  expect not tab.overflows_horizontally(css("html, main :has(> table)"))
  expect not tab.overflows_horizontally(css(":is(td, tbody th):not(:has(button))"))
}

// ## Secrecy

// `two_worlds` can't make up this call for itself.
pub fn send_a_new_link(manager: TestClient) {
  manager.send(Server.people.invite("Fi", "fi@example.com", :worker))
  manager.send(Server.people.invite_again(id_of(manager, "fi")))
}

// Makes the calls that `two_worlds` can't make up for itself. The manager is refused an early count
// of the question with the secret, and then opens another and counts that. `voters` is its roll.
pub fn open_and_count_another(manager: TestClient, secret_id: Str, voters: [TestClient]) {
  expect manager.send(Server.ending.count_now(secret_id)) fails e and e.kind is :invalid
  id = opened_by(manager, gym_hours())
  for voter in voters { voter.send(Server.voting.cast(id, 2)) }
  manager.send(Server.ending.count_now(id))
}
