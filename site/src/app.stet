// The page. Each screen is a view with an address, and is only reached if its file is imported
// here.
import calls { CallError }
import site
import ./account_screen
import ./camp_screen
import ./draft_form
import ./draft_screen
import ./import_screen
import ./layout { Layout, Splash }
import ./my_roster_screen
import ./people_screen
import ./question_screen
import ./questions_screen
import ./reset_screens
import ./roster_editor
import ./rosters_screen
import ./sign_in { SignInForm }

const config = site.Config {}

// This takes a screen's place if there's no such address, or if a query that the screen awaits is
// refused.
view ErrorPage(error: CallError) at else in Layout {
  // If a session has just ended, the layout is already offering a sign-in.
  if error.kind is :signed_out and not Server.session_ended {
    <Splash><SignInForm/></Splash>
  } else {
    <main class="flow narrow">
      <h1>{error.message}</h1>
      <a href="/">"Go to the questions"</a>
    </main>
  }
}
