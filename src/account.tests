import test_tabs { open_tab }
import server/scenarios { anonymous, becomes_true, checkpoint }
import ./drafts
import ./helpers { invited, mailed, only_invited, saved_people, sign_in_by_form, signed_in }
import ./main { play }

test "signing in takes the right password, which its owner can change" with scenarios, test_tabs {
  play(() => {
    (_, tab) = (invited("ann"), open_tab("/"))
    sign_in_by_form(tab, "ann", "a-wrong-one")
    expect tab.is_visible("Those details don't match an account.")
    sign_in_by_form(tab, "ann", "a-password")
    tab.visit("/account")
    tab.type("Current password", "a-password")
    tab.type("New password", "another-password")
    tab.click("Change password")
    expect tab.is_visible("Your password has been changed.")
  })
}

test "a session that ends under an open screen hides what's typed, and then gives it back"
    with scenarios, test_tabs {
  play(() => {
    (_, tab) = (invited("meg", :manager), open_tab("/new-question", browser: "office"))
    sign_in_by_form(tab, "meg", "a-password")
    tab.type("Question", "Pool hours?")
    tab.type("Option 1", "Early")
    tab.type("Option 2", "Late")
    expect tab.is_visible("Question")

    phone = open_tab("/account", browser: "phone")
    sign_in_by_form(phone, "meg", "a-password")
    phone.type("Current password", "a-password")
    phone.type("New password", "another-password")
    phone.click("Change password")
    expect becomes_true(1m, () => tab.is_visible("Your session has ended."))
    expect not tab.is_visible("Question") and not tab.is_visible("Save and check the weights")

    sign_in_by_form(tab, "meg", "another-password")
    tab.click("Save and check the weights")
    [draft] = signed_in("admin").send(Server.drafts.list()) else panic("there's one draft")
    expect draft.wording.title == "Pool hours?"
    expect draft.wording.options.map(option => option.text) == ["Early", "Late"]
  })
}

test "the sign-in screen offers no way to join" with scenarios, test_tabs {
  play(() => {
    tab = open_tab("/")
    expect not tab.is_visible("Create an account")
    expect tab.is_visible("New here? Ask the camp manager to email you an invitation.")
  })
}

test "the call to join is refused for any address, and adds and mails nobody" with scenarios {
  play(() => {
    (_, (_, cys_code)) = (invited("ann"), only_invited("cy"))
    (before, since) = (saved_people(), checkpoint())
    for name in ["bo", "ann", "cy"] {
      for code in ["null", `"123456"`, "\"{cys_code}\""] {
        // This is written out, as another program would send it.
        fields = "\"name\":\"{name}\",\"email\":\"{name}@example.com\",\"password\":\"a-password\""
        reply = anonymous().post("/_calls/account/join", "\{{fields},\"code\":{code}}")
        expect reply.status() == 403
        expect reply.text_at("message") == "You need an invitation to join."
      }
    }

    expect saved_people() == before and mailed(since).is_empty()
    expect anonymous().send(Server.account.sign_in("bo@example.com", "a-password")) fails _
  })
}
