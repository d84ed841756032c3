// What the screens share.
import avatar { Avatar }
import icons { Icon }
import router
import widgets/dialog
import widgets/toasts
import ../../src/account
import ../../src/camp
import ./sign_in { SignInAgain }

// Goes around every screen.
pub view Layout(children: view()) {
  <title>"Nights in Camp"</title>
  if Server.session_ended { <SignInAgain/> }

  // An invisible screen keeps its typing and its scroll position.
  <div class.signed-out={Server.session_ended}>children()</div>
  <dialog.ConfirmDialog/>
  <toasts.ToastList/>

  // The last title wins, and the screen's may be private.
  if Server.session_ended { <title>"Sign in again"</title> }
}

// Goes around the screens that need an account.
pub view Shell(children: view()) in Layout {
  live name = await Server.account.my_name()
  live is_manager = await Server.account.is_manager()
  live settings = await Server.camp.settings()
  live section = router.segments().first() else ""

  task live { await Server.follow_changes() }

  <div class="shell side">
    <header class="dark">
      <a class="brand" href="/"><Icon name={icons.moon_star}/>{@settings.name}</a>
      <nav>
        <a
          href="/"
          aria-current={if @section is "" | "questions" | "drafts" | "new-question" { "page" }}
        >
          <Icon name={icons.vote}/>
          "Questions"
        </a>
        <a href="/my-roster" aria-current={if @section == "my-roster" { "page" }}>
          <Icon name={icons.calendar_days}/>
          "My roster"
        </a>
        if @is_manager {
          <a href="/rosters" aria-current={if @section == "rosters" { "page" }}>
            <Icon name={icons.plane}/>
            "Rosters"
          </a>
          <a href="/people" aria-current={if @section == "people" { "page" }}>
            <Icon name={icons.users}/>
            "People"
          </a>
        }
      </nav>
      <div class="row account">
        <a href="/account" aria-label="Your account">
          <Avatar name={@name}/>
          <span class="wide-only">{@name}</span>
        </a>
        <button class="ghost icon" aria-label="Sign out" on.click={Server.sign_out("/")}>
          <Icon name={icons.log_out}/>
        </button>
      </div>
    </header>
    <main class="flow">children()</main>
  </div>
}

// Goes around the screens for someone who isn't signed in.
pub view Welcome(children: view()) in Layout { <Splash>children()</Splash> }

pub view Splash(children: view()) {
  <div class="splash">
    <header class="dark">
      <Icon name={icons.moon_star}/>
      <h1>"Nights in Camp Count"</h1>
      <p>
        "Have your say on camp life, from your room or from home. Your vote weighs as many nights as you'll be here for the decision."
      </p>
    </header>
    <main class="stack">children()</main>
  </div>
}

// An input and its label. If what's typed is refused, Stet puts the reason after the label, inside
// the div.
pub view Field(label: Str, ...input) {<div><label>{label} <input .../></label></div>}

pub view RemoveButton(label: Str, ...button) {
  <button type="button" class="ghost icon" aria-label={label} ...><Icon name={icons.x}/></button>
}

// Tells a new row of a form from the others, including any that someone else is adding.
pub fn new_row_id() -> Int { Random.below(1 << 50) }
