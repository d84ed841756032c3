// The first screen, which lists the camp's questions.
import icons { Icon }
import ../../src/account
import ../../src/drafts
import ./layout { Shell }
import ./question_parts { DatesLine }

view QuestionsScreen() at "/" in Shell {
  live is_manager = await Server.account.is_manager()

  <title>"Questions"</title>
  <header>
    <hgroup>
      <h1>"Questions"</h1>
      <p>"Your vote weighs as many nights as you'll be in camp while the decision applies."</p>
    </hgroup>
    if @is_manager {
      <a class="button primary" href="/new-question"><Icon name={icons.plus}/>"New question"</a>
    }
  </header>
  if @is_manager { <Drafts/> }
}

view Drafts() {
  live listed = Server.drafts.list()

  if @listed is some(listed) and not listed.is_empty() {
    <section>
      <hgroup><h2>"Drafts"</h2><p>"Only managers can see these."</p></hgroup>
      <ul class="list drafts">
        for draft in listed {
          <li>
            <div><a href="/drafts/{draft.id}">{draft.wording.title}</a></div>
            <DatesLine dates={draft.wording.dates}/>
          </li>
        }
      </ul>
    </section>
  }
}
