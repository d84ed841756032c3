// Whoever is invited can get in by typing their address. Some of these run in Chromium.
import test_tabs { css }
import server/scenarios { anonymous, as_user, checkpoint, wait }
import ./account
import ./helpers { code_in, import_sheet, mailed, saved_people, signed_in, use_link }
import ./main { play, play_with_admin }
import ./people
import ./reset
import ./spreadsheet

with scenarios, test_tabs

// Invites someone through the page, and returns why that's refused, or none if it isn't.
fn refusal_of(typed: Str, is_by_sheet: Bool) -> Text? {
  tab = signed_in("admin").open_tab(if is_by_sheet { "/rosters/import" } else { "/people" })
  if is_by_sheet {
    tab.paste("Or paste cells from a spreadsheet", "Name\tEmail\nPat\t{typed}")
    tab.click("Preview")
    if tab.is_visible("Confirm the import") { tab.click("Confirm the import") }
  } else {
    tab.type("Their name", "Pat")
    tab.type("Their email", typed)
    tab.click("Invite")
  }

  refusals = tab.texts(css(".mistakes li, .field-error, .form-error"))
  tab.close()
  refusals.first()
}

// Asks for a link, chooses a password and signs in, all by typing this address.
fn gets_in_by_typing(typed: Str) -> Bool {
  wait(1m)
  (tab, since) = (anonymous().open_tab("/forgot-password"), checkpoint())
  tab.type("Email", typed)
  tab.click("Send a link")
  wait(5s)
  [mail] = since.outgoing_calls("MAIL") else return false
  expect use_link(code_in(mail.body) else panic("that mail has no link"))

  tab.visit("/")
  tab.type("Email", typed)
  tab.type("Password", "a-password")
  tab.click("Sign in")
  is_in = tab.is_visible("Sign out")
  if is_in { tab.click("Sign out") }
  tab.close()
  is_in
}

test "an address that wouldn't sign in is refused, in words that say why" {
  play(() => {
    (before, since) = (saved_people(), checkpoint())
    only_ascii =
      "before the @, where signing in only takes plain ASCII, with no accents or curly apostrophes."
    for (typed, reason) in [
      ("zoë@example.com", "has “ë” {only_ascii}"),
      ("pat.o’brien@example.com", "has “’” {only_ascii}"),
      (
        "al@straße.de",
        "wouldn't sign in as it's typed, since browsers change or refuse what's after its @.",
      ),
    ] {
      whole = "“{typed}” {reason} Correct it, or use another address."
      expect refusal_of(typed, true) == "Row 2, Email: {whole}"
      expect refusal_of(typed, false) == whole
    }

    expect saved_people() == before and mailed(since).is_empty()
  })
}

test "a straight apostrophe or an accent after the @ is invited, and signs in as typed" {
  set_time_limit(5m)
  play(() => {
    typed = each("pat.o'brien@example.com", "ann@müller.de")
    expect refusal_of(typed, each(true, false)) is none and gets_in_by_typing(typed)
  })
}

test "an address is found whether or not the browser converts its domain" {
  play(() => {
    (admin, typed) = (signed_in("admin"), each("ann@müller.de", "ann@xn--mller-kva.de"))
    admin.send(
      Server.people.invite("Ann", each(" ann@Müller.de ", "ann@xn--mller-kva.de"), :worker)
    )
    expect admin.send(Server.people.invite("Bo", typed, :worker)) fails e
      and e.message.starts_with("Ann has been invited")

    wait(8 * 24h)
    since = checkpoint()
    anonymous().send(Server.reset.send_link(typed))
    wait(5s)
    [mail] = since.outgoing_calls("MAIL ann@xn--mller-kva.de") else panic("Ann gets one link")
    expect use_link(code_in(mail.body) else panic("that mail has no link"))
    expect anonymous().send(Server.account.sign_in(typed, "a-password")) succeeds
  })
}

test "someone who is already listed at a refused address still matches their row" {
  listed = each("zoë@example.com", "pat.o’brien@example.com", "al@straße.de", "ann@müller.de")
  play_with_admin(listed, () => {
    admin = as_user("admin")
      .with_login(anonymous().post_call(Server.account.sign_in(listed, "a-password")))
    expect import_sheet(admin, admin.send(Server.spreadsheet.download())) == ["Admin: unchanged"]
    expect admin.send(Server.people.invite("Twin", listed, :worker)) fails e and e.code == "taken"
  })
}

fn is_invited(typed: Str, is_by_sheet: Bool) -> Bool {
  admin = signed_in("admin")
  if not is_by_sheet {
    return admin.post_call(Server.people.invite("Pat", typed, :worker)).status() == 200
  }

  verdict = admin.send(Server.spreadsheet.preview("Name\tEmail\nPat\t{typed}"))
  :ready(preview) = verdict else return false
  admin.send(Server.spreadsheet.confirm(preview.plan))
  true
}

const odd_characters = "!#$%&'*+/=?^_`\{|}~-.\"(),:;<>[\\] 1Aë’ßİ\u{212a}\u{200d}\u{ff41}"

type Odd = Int where 0 <= it < odd_characters.char_count()
type Odds = List<Odd> where 1 <= it.size <= 2
type Place = before_name | in_name | after_name | before_domain | in_domain | after_domain

test "whoever is invited gets in by typing their address" (
  odds: Odds,
  place: Place,
  is_by_sheet: Bool,
) {
  set_time_limit(5m)
  odd = odds.map(i => "{odd_characters.chars.list()[i]}").join("")

  // The next test has these, which need Chromium.
  if place is :before_domain | :in_domain | :after_domain and odd.size > odds.size { return }
  typed = match place {
    :before_name => "{odd}pat@example.com"
    :in_name => "p{odd}at@example.com"
    :after_name => "pat{odd}@example.com"
    :before_domain => "pat@{odd}example.com"
    :in_domain => "pat@ex{odd}ample.com"
    :after_domain => "pat@example.com{odd}"
  }

  play(() => {
    expect not is_invited(typed, is_by_sheet) or gets_in_by_typing(typed)
  })
}

test "a domain in any script is either refused, or signs in as it's typed" {
  set_time_limit(5m)
  usable = ["MÜLLER.de", "mu\u{308}ller.de", "例え.jp", "ΟΔΟΣ.gr", "אב1.com", "xn--strae-oqa.de"]
  doubtful = [
    "straße.de", "STRAẞE.de", "οδος.gr", "a\u{200d}b.com", "ｅxample.com", "x’y.com", "☃.com",
    "ab--c.müller.de", "1אב.com", "xאב.com", "אב.1a.com", "ب١1.com", "{"ü".repeat(60)}.de",
  ]

  play(() => {
    for i, domain in usable.map(it => Text(it)) + doubtful.map(it => Text(it)) {
      typed = "pat{i}@{domain}"
      if is_invited(typed, i % 2 == 0) {
        expect gets_in_by_typing(typed)
      } else {
        expect i >= usable.size
      }
    }
  })
}
