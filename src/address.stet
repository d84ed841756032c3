// Email addresses, as people type them and as accounts are listed under them.
import smtp
import unicode
import server/account as account_library
import server/members { Member, Members }
import ./sheet_cells { quoted }

// `reason` is for the manager.
pub data BadAddress { reason: Text }

// Some browsers' forms send ann@müller.de as ann@xn--mller-kva.de, so that's how it's listed.
pub fn as_at_sign_in(email: Str) -> Text {
  address = smtp.Address.parse_international(email) else return email
  address.with_ascii_domain().as_str()
}

// The name to look an account up by. An older account may be listed just as it was typed.
pub fn account_name(accounts: Members, typed: Str) -> Text {
  if accounts.by_name(typed) is not none { typed } else { as_at_sign_in(typed) }
}

pub fn member_at(accounts: Members, typed: Str) -> Member? {
  accounts.by_name(account_name(accounts, typed))
}

// What to list someone new under. It fails unless they can be mailed, and can sign in by typing
// just this.
pub fn for_newcomer(typed: Str) -> Text {
  listed = as_at_sign_in(typed)
  if not account_library.is_email(listed) {
    fail BadAddress { reason: "{quoted(typed)} isn't an email address." }
  }

  (local_part, domain) = (typed.cut('@').0, typed.cut('@').1 else "")
  problem: Text = if local_part.chars.list().first_where(c => c > '~') is some(c) {
    "has “{c}” before the @, where signing in only takes plain ASCII, with no accents or curly apostrophes"
  } else if not is_ascii(listed) or not is_sent_alike(domain) {
    "wouldn't sign in as it's typed, since browsers change or refuse what's after its @"
  } else if smtp.Address.parse(listed) is none {
    "has punctuation that this site can't send mail to"
  } else {
    return listed
  }

  fail BadAddress { reason: "{quoted(typed)} {problem}. Correct it, or use another address." }
}

fn is_ascii(text: Str) -> Bool { text.bytes.all(byte => byte < 0x80) }

// Whether a browser's form would send this domain as `as_at_sign_in` writes it.
fn is_sent_alike(domain: Str) -> Bool {
  if is_ascii(domain) { return true }
  labels = domain.split('.').list().map(label => label.chars.list())

  // Chromium sends straße.de as strasse.de, which is another domain.
  if labels.any(label => label.any(c => c is 'ß' | 'ẞ' | 'ς')) { return false }

  // It takes these for a part that has been converted already.
  if labels.any(label => label is [_, _, '-', '-', ..]) { return false }

  // This is RFC 5893's rule for right-to-left scripts, made a little stricter.
  not labels.any(label => label.any(is_right_to_left)) or labels.all(label => runs_one_way(label))
}

fn runs_one_way(label: [Char]) -> Bool {
  [first, ..] = label else return false
  unicode.is_letter(first) and label.all(c => {
    c is '0'..='9' | '-'
      or (unicode.is_letter(c) and is_right_to_left(c) == is_right_to_left(first))
  })
}

// Unicode keeps these blocks for such scripts.
fn is_right_to_left(c: Char) -> Bool {
  c is '\u{590}'..='\u{8ff}' | '\u{fb1d}'..='\u{fdff}' | '\u{fe70}'..='\u{feff}'
    | '\u{10800}'..='\u{10fff}' | '\u{1e800}'..='\u{1efff}'
}
