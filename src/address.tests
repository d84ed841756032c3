import test_tabs { css }
import server/scenarios { anonymous, checkpoint, wait }
import ./account { signed_in }
import ./import_plan { preview_of }
import ./main { play }
import ./people
import ./reset { use_link }
import ./spreadsheet { mailed, saved_people }

with scenarios, test_tabs

// Invites someone through the page, and returns why that's refused, or none if it isn't.
fn refusal_of(typed: Str, is_by_sheet: Bool) -> Text? {
  tab = signed_in("admin").open_tab(if is_by_sheet { "/rosters/import" } else { "/people" })
  if is_by_sheet {
    tab.paste("Or paste cells from a spreadsheet", "Name\tEmail\nPat\t{typed}")
    tab.click("Preview")
    if tab.is_visible("Confirm the import") { tab.click("Confirm the import") }
  } else {
    tab.type("Their name", "Pat")
    tab.type("Their email", typed)
    tab.click("Invite")
  }

  refusals = tab.texts(css(".mistakes li, .field-error, .form-error"))
  tab.close()
  refusals.first()
}

// Asks for a link, chooses a password and signs in, all by typing this address.
fn gets_in_by_typing(typed: Str) -> Bool {
  wait(1m)
  (tab, since) = (anonymous().open_tab("/forgot-password"), checkpoint())
  tab.type("Email", typed)
  tab.click("Send a link")
  wait(5s)
  [mail] = since.outgoing_calls("MAIL") else return false
  expect use_link(mail.body.lines()[0].cut('#').1 else "")

  tab.visit("/")
  tab.type("Email", typed)
  tab.type("Password", "a-password")
  tab.click("Sign in")
  is_in = tab.is_visible("Sign out")
  if is_in { tab.click("Sign out") }
  tab.close()
  is_in
}

test "an address that wouldn't sign in is refused, in words that say why" {
  play(() => {
    (before, since) = (saved_people(), checkpoint())
    only_ascii =
      "before the @, where signing in only takes plain ASCII, with no accents or curly apostrophes."
    for (typed, reason) in [
      ("zoë@example.com", "has “ë” {only_ascii}"),
      ("pat.o’brien@example.com", "has “’” {only_ascii}"),
      (
        "al@straße.de",
        "wouldn't sign in as it's typed, since browsers change or refuse what's after its @.",
      ),
    ] {
      whole = "“{typed}” {reason} Correct it, or use another address."
      expect refusal_of(typed, true) == "Row 2, Email: {whole}"
      expect refusal_of(typed, false) == whole
    }

    expect saved_people() == before and mailed(since).is_empty()
  })
}

test "a straight apostrophe or an accent after the @ is invited, and signs in as typed" {
  set_time_limit(5m)
  play(() => {
    typed = each("pat.o'brien@example.com", "ann@müller.de")
    expect refusal_of(typed, each(true, false)) is none and gets_in_by_typing(typed)
  })
}
