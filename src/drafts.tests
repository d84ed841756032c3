import test_tabs { css }
import server/scenarios { wait }
import ../share/samples { gym_hours, stretch_of }
import ../share/wording { Option }
import ./helpers { invited, signed_in }
import ./main { play }

with scenarios

test "a manager writes a draft, edits it and deletes it" with test_tabs {
  play(() => {
    tab = signed_in("admin").open_tab("/")
    tab.click("New question")
    tab.type("Question", "Roast or barbecue?")
    tab.type("Option 1", "Roast")
    tab.type("Option 2", "Salad")
    tab.click("Add an option")
    tab.type("Option 3", "Barbecue")
    tab.click("Save and check the weights")
    expect tab.texts(css(".options li")) == ["Roast", "Salad", "Barbecue"]
    expect tab.is_visible("1 to 30 Apr 2027 · 30 nights")
    expect tab.has_text(css("main"), "Wed 31 Mar 2027, 8:00 pm")

    tab.click("Edit")
    tab.click("Remove option 2")
    tab.type("Last night", "2027-04-02")
    tab.click("Save and check the weights")
    expect tab.texts(css(".options li")) == ["Roast", "Barbecue"]
    tab.click("Questions")
    expect tab.texts(css(".drafts li")) == ["Roast or barbecue? 1 to 2 Apr 2027 · 2 nights"]

    tab.click("Roast or barbecue?")
    tab.click("Delete draft")
    tab.click("Delete")
    expect tab.address() == "/" and tab.count(css(".drafts li")) == 0
  })
}

test "a mistake in a question is explained, and isn't saved" with test_tabs {
  play(() => {
    admin = signed_in("admin")
    tab = admin.open_tab("/drafts/{admin.send(Server.drafts.add(gym_hours()))}/edit")
    (field, typed, message) = each(
      ("Option 2", " EARLY", "Options: Give from 2 to 8, with no two the same."),
      ("Last night", "2027-03-06", "The last night can't be before the first."),
      ("Last night", "2028-03-07", "Dates: A question can cover up to 366 nights."),
      ("Closing day", "2027-03-23", "Voting has to close by the day of the question's last night."),
    )

    tab.type(field, typed)
    tab.click("Save and check the weights")
    expect tab.is_visible(message)
    expect admin.send(Server.drafts.list())[0].wording == gym_hours()
  })
}

test "of two managers who edit one draft, the later is stopped once, and then saves both edits"
    with test_tabs {
  play(() => {
    (admin, (meg, _)) = (signed_in("admin"), invited("meg", :manager))
    id = admin.send(Server.drafts.add(gym_hours()))
    (megs, admins) = (meg.open_tab("/drafts/{id}/edit"), admin.open_tab("/drafts/{id}/edit"))
    megs.type("Question", "Pool hours?")
    admins.type("Last night", "2027-03-31")
    admins.click("Save and check the weights")
    wait(5s)

    megs.click("Save and check the weights")
    expect megs.is_visible(
      "That wasn't saved, because this has changed since you opened it. Please check it and try again."
    )
    expect admin.send(Server.drafts.one(id)).wording.title == "Gym hours?"

    megs.click("Save and check the weights")
    expect megs.address() == "/drafts/{id}" and megs.is_visible("7 to 31 Mar 2027 · 25 nights")
    expect admin.send(Server.drafts.one(id)).wording == Wording {
      ..gym_hours(),
      title: "Pool hours?",
      dates: stretch_of("2027-03-07", "2027-03-31"),
    }
  })
}

test "a worker can't see or change a draft" with test_tabs {
  play(() => {
    (admin, (ann, _)) = (signed_in("admin"), invited("ann"))
    id = admin.send(Server.drafts.add(gym_hours()))
    (seen, change) = (Seen.of(admin.send(Server.drafts.one(id))), Edit.of(gym_hours(), gym_hours()))
    expect ann.send(Server.drafts.list()) fails e and e.kind is :forbidden
    expect ann.send(Server.drafts.one(id)) fails e and e.kind is :forbidden
    expect ann.send(Server.drafts.add(gym_hours())) fails e and e.kind is :forbidden
    expect ann.send(Server.drafts.update(id, change)) fails e and e.kind is :forbidden
    expect ann.send(Server.drafts.delete(seen)) fails e and e.kind is :forbidden
    expect not ann.open_tab("/").is_visible("New question")
  })
}
