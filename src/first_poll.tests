// Follows README.md's "Run a first poll" step by step, in one tab, so change the two together.
import test_tabs { css, open_tab }
import server/scenarios { checkpoint, move_clock }
import ./helpers { column, confirm, mailed_code, paste, sign_in_by_form }
import ./main { play }

with scenarios, test_tabs

const sheet = """
  Name,Email,Rotation,Fly-in
  Ann,ann@example.com,21/7,5/1/2026
  Bo,bo@example.com,5/9,5/1/2026
  Cy,cy@example.com,2/5,5/1/2026
  """

test "the README's first poll gives its figures, whenever it's run" {
  set_time_limit(5m)
  play(() => {
    // These are 1 March 2027, late on New Year's Eve, the month before a leap day, and 2037.
    move_clock(each(0h, 305 * 24h + 6h, 320 * 24h, 3_700 * 24h))
    (tab, since) = (open_tab("/"), checkpoint())
    sign_in_by_form(tab, "admin", "a-password")

    tab.click("Rosters")
    tab.click("Import a sheet")
    paste(tab, sheet)
    expect column(tab, 2) == ["New", "New", "New"]
    confirm(tab)
    workers = [("ann", "Early"), ("bo", "Late"), ("cy", "Late")]
    codes = workers.map(((name, _)) => mailed_code(name, since))

    tab.click("Questions")
    tab.click("New question")
    tab.type("Question", "Gym hours?")
    tab.type("Option 1", "Early")
    tab.type("Option 2", "Late")
    month = tab.value("First night").strip_suffix("-01") else panic("it starts on the 1st")
    for field in ["Last night", "Closing day"] { tab.type(field, "{month}-28") }
    tab.click("Save and check the weights")
    expect column(tab, 1) == ["Ann", "Bo", "Cy"] and column(tab, 2) == ["21", "10", "8"]
    tab.click("Open for voting")
    tab.click("Open it")

    for i, (name, option) in workers {
      tab.visit("/reset#{codes[i]}")
      tab.type("Password", "choose-a-password")
      tab.click("Set password")
      tab.click("Sign in with it")
      sign_in_by_form(tab, name, "choose-a-password")
      tab.click("Gym hours?")
      tab.click(option)
      tab.click("Cast my vote")
    }

    tab.click("Sign out")
    sign_in_by_form(tab, "admin", "a-password")
    tab.click("Gym hours?")
    tab.click("Count it now")
    tab.click("Close and count")
    expect tab.texts(css(".by-nights .score")) == ["21 nights · 54%", "18 nights · 46%"]
    expect tab.texts(css(".by-heads .score")) == ["1 vote · 33%", "2 votes · 67%"]
    expect tab.texts(css(".result hgroup > *"))
      == ["“Early” wins", "A head count would have picked “Late”."]
  })
}
