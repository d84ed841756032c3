import test_tabs { css }
import server/scenarios { wait }
import ../share/samples { date }
import ./helpers { invited, signed_in }
import ./main { play }

with scenarios

test "a manager names the camp, and its time zone decides what day it is" with test_tabs {
  play(() => {
    (ann, _) = invited("ann")
    wait(5h)  // It's now 10 pm in Perth, and midnight in Brisbane.
    expect ann.send(Server.camp.today()) == date("2027-03-01")

    office = signed_in("admin").open_tab("/camp")
    office.type("Camp name", "Spinifex Village")
    office.type("Time zone", "Queensland")
    office.click("Save")
    expect ann.send(Server.camp.today()) == date("2027-03-02")
    expect ann.open_tab("/").has_text(css(".brand"), "Spinifex Village")
  })
}

test "a worker can't change the camp's settings" {
  play(() => {
    (ann, _) = invited("ann")
    was = ann.send(Server.camp.settings())
    change = Edit.of(was, Settings { ..was, zone: :sydney })
    expect ann.send(Server.camp.save(change)) fails e and e.kind is :forbidden
  })
}
