import test_tabs
import server/scenarios { anonymous, checkpoint, wait }
import ../share/samples { gym_hours, repeating }
import ./account
import ./ending
import ./helpers {
  column, id_of, invited, mailed_code, only_invited, opened, opened_by, rostered, signed_in,
}
import ./main { play }
import ./people
import ./questions
import ./reset
import ./rosters

test "an admin invites someone as a manager, demotes them, and disables them"
    with scenarios, test_tabs {
  play(() => {
    (office, since) = (signed_in("admin").open_tab("/account"), checkpoint())
    office.click("People")
    office.type("Their name", "ann")
    office.type("Their email", "ann@example.com")
    office.type("Their role", "manager")
    office.click("Invite")
    anonymous().send(Server.reset.set_password(mailed_code("ann", since), "a-password"))

    ann = signed_in("ann")
    expect ann.send(Server.people.list()).size == 2
    office.click("Manage ann@example.com")
    office.click("Make worker")
    expect ann.send(Server.people.list()) fails e and e.kind is :forbidden
    office.click("Manage ann@example.com")
    office.click("Disable account")
    office.click("Disable")
    expect column(office, 2) == ["admin", "worker"] and column(office, 3) == ["Active", "Disabled"]
    expect ann.send(Server.people.list()) fails e and e.kind is :signed_out
  })
}

test "a role that's held up on its way doesn't undo a later one" with scenarios, test_tabs {
  play(() => {
    ((ann, _), (bo, _)) = (invited("ann"), invited("bo", :admin))
    (phone, office) = (signed_in("admin").open_tab("/people"), bo.open_tab("/people"))
    phone.click("Manage ann@example.com")
    phone.set_network(:offline)
    phone.click("Make admin")
    office.click("Manage ann@example.com")
    office.click("Make manager")

    phone.set_network(:ok)
    wait(1m)
    expect ann.send(Server.account.is_manager()) and not ann.send(Server.account.is_admin())
  })
}

test "a manager can't give a role, or change their equals or an admin" with scenarios {
  play(() => {
    ((ann, _), _) = (invited("ann", :manager), invited("bo", :manager))
    inviting = Server.people.invite("cy", "cy@example.com", :manager)
    expect ann.send(inviting) fails e and e.kind is :forbidden
    for person in ann.send(Server.people.list()) {
      expect ann.send(Server.people.set_disabled(person.id, true)) fails e and e.kind is :forbidden
    }
  })
}

test "an admin can disable another, even the first, but not themselves" with scenarios {
  play(() => {
    ((ann, ann_id), first) = (invited("ann", :admin), signed_in("admin"))
    ann.send(Server.people.set_disabled(id_of(ann, "admin"), true))
    expect first.send(Server.people.list()) fails e and e.kind is :signed_out
    expect ann.send(Server.people.set_disabled(ann_id, true)) fails e and e.kind is :forbidden
  })
}

test "a manager corrects a name, which a worker can't do" with scenarios, test_tabs {
  play(() => {
    ((ann, id), (meg, _)) = (invited("ann"), invited("meg", :manager))
    expect ann.send(Server.people.rename(id, Edit.of("ann", "bo"))) fails e and e.kind is :forbidden
    office = meg.open_tab("/people")
    office.click("Manage ann@example.com")
    office.click("Correct name")
    office.type("Full name", "Ann Wu")
    office.click("Save")
    expect ann.send(Server.account.my_name()) == "Ann Wu"
  })
}

test "a manager can't rename herself or other staff, so a withdrawal bears her own name"
    with scenarios {
  play(() => {
    ((meg, _), _) = (invited("meg", :manager), invited("ned", :manager))
    (_, _) = (only_invited("di", :manager), rostered("ann", repeating(14, 7, "2027-03-01")))
    (id, everyone) = (opened(gym_hours()), meg.send(Server.people.list()))
    for person in everyone.filter(it => it.name != "ann") {
      expect meg.send(Server.people.rename(person.id, Edit.of(person.name, "Ned"))) fails e
        and e.message == "Only an admin can change a manager's or an admin's name."
    }

    expect meg.send(Server.people.list()) == everyone
    meg.send(Server.ending.withdraw(id, "No"))
    expect meg.send(Server.questions.one(id)).stage == :withdrawn("meg", "No")
  })
}

test "People offers a manager only workers' names to correct, and an admin everyone's"
    with scenarios, test_tabs {
  play(() => {
    (_, _, _) = (invited("ann"), invited("meg", :manager), invited("ned", :manager))
    (_, _) = (only_invited("bo"), only_invited("di", :manager))
    reader = each("meg", "admin")
    office = signed_in(reader).open_tab("/people")
    for name in ["admin", "ann", "bo", "di", "meg", "ned"] {
      office.click("Manage {name}@example.com")
      expect office.is_visible("Edit roster")
      expect office.is_visible("Correct name") == (reader == "admin" or name is "ann" | "bo")
      office.press("escape")
    }
  })
}

test "a correction is refused if its worker is made a manager before it's saved"
    with scenarios, test_tabs {
  play(() => {
    ((ann, id), (meg, _)) = (invited("ann"), invited("meg", :manager))
    office = meg.open_tab("/people")
    office.click("Manage ann@example.com")
    office.click("Correct name")
    office.type("Full name", "Anne Lee")
    _ = signed_in("admin").send(Server.people.set_role(id, Edit.of(:worker, :manager)))
    wait(each(0s, 1m))
    office.click("Save")
    expect office.is_visible("Only an admin can change a manager's or an admin's name.")
    expect ann.send(Server.account.my_name()) == "ann"
  })
}

test "an admin renames anyone, and questions and rolls keep the names that they had"
    with scenarios {
  play(() => {
    ((meg, _), _) = (invited("meg", :manager), rostered("ann", repeating(14, 7, "2027-03-01")))
    (admin, _, id) = (signed_in("admin"), only_invited("di", :admin), opened_by(meg, gym_hours()))
    meg.send(Server.ending.withdraw(id, "No"))
    for person in admin.send(Server.people.list()) {
      _ = admin.send(Server.people.rename(person.id, Edit.of(person.name, "{person.name} Lee")))
    }

    expect admin.send(Server.people.list()).map(person => person.name)
      == ["Admin Lee", "meg Lee", "ann Lee", "di Lee"]
    question = admin.send(Server.questions.one(id))
    expect question.opened_by == "meg" and question.stage == :withdrawn("meg", "No")
    expect admin.send(Server.questions.roll(id)).map(line => line.name) == ["ann"]
  })
}

test "a manager can't rename an invited manager by withdrawing them and inviting them again"
    with scenarios {
  play(() => {
    ((meg, _), (id, _)) = (invited("meg", :manager), only_invited("di", :manager))
    everyone = meg.send(Server.people.list())
    expect meg.send(Server.people.withdraw(id)) fails e and e.kind is :forbidden
    expect meg.send(Server.people.invite("Ned", "di@example.com", :worker)) fails _
    expect meg.send(Server.people.list()) == everyone
  })
}

test "inviting a disabled person again doesn't let them in" with scenarios {
  play(() => {
    admin = signed_in("admin")
    admin.send(Server.people.invite("ann", "ann@example.com", :worker))
    admin.send(Server.people.set_disabled(id_of(admin, "ann"), true))
    _ = admin.post_call(Server.people.invite("ann", "ann@example.com", :worker))
    expect admin.send(Server.people.invite_again(id_of(admin, "ann"))) fails _
    expect admin.send(Server.people.list()).count(person => person.is_disabled) == 1
    expect admin.send(Server.rosters.everyone()).map(worker => worker.name) == ["Admin"]
  })
}

test "inviting someone at a crewmate's address doesn't replace the crewmate" with scenarios {
  play(() => {
    admin = signed_in("admin")
    since = checkpoint()
    admin.send(Server.people.invite("Cy Ng", "ngs@example.com", :manager))
    code = mailed_code("ngs", since)
    expect admin.send(Server.people.invite("Di Ng", "Ngs@example.com", :worker)) fails e
      and e.message.starts_with("Cy Ng has been invited")
    expect admin.send(Server.people.list()).map(person => (person.name, person.role))
      == [("Admin", :admin), ("Cy Ng", :manager)]
    expect anonymous().send(Server.reset.set_password(code, "a-password")) succeeds
  })
}

test "someone whose invitation has expired is sent a new link, and keeps their role"
    with scenarios, test_tabs {
  play(() => {
    (admin, (meg, _)) = (signed_in("admin"), invited("meg", :manager))
    admin.send(Server.people.invite("cy", "cy@example.com", :manager))
    id = id_of(admin, "cy")
    wait(8 * 24h)
    expect meg.send(Server.people.invite_again(id)) fails e and e.kind is :forbidden

    (office, since) = (admin.open_tab("/people"), checkpoint())
    office.click("Manage cy@example.com")
    office.click("Send a new link")
    expect office.is_visible("Sent cy a new link")
    anonymous().send(Server.reset.set_password(mailed_code("cy", since), "a-password"))
    expect signed_in("cy").send(Server.account.is_manager())
    expect admin.send(Server.people.invite_again(id)) fails e and e.code == "taken"
  })
}
