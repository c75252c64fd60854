// The page. Each screen is a view with an address, in one of the files that's imported here.
import calls { CallError }
import site
import ./layout { Layout, Lobby }
import ./account_screen
import ./case_editor
import ./case_screen
import ./cases_screen
import ./change_screen
import ./changes_screen
import ./deleted_cases
import ./glossary_screen
import ./overview_screen
import ./people_screen
import ./reset_screens
import ./rule_screen
import ./rules_screen
import ./sign_in { SignInForm }

const config = site.Config {}

// This takes a screen's place if there's no such address, or if a query that the screen awaits is
// refused.
view ErrorPage(error: CallError) at else in Layout {
  // If a session has just ended, the layout is already offering a sign-in.
  if error.kind is :signed_out and not Server.session_ended {
    <Lobby><SignInForm/></Lobby>
  } else if error.code == "waiting" {
    <Lobby>
      <div class="card stack sign-in">
        <h1>{error.message}</h1>
        <button on.click={Server.sign_out("/")}>"Sign out"</button>
      </div>
    </Lobby>
  } else {
    <div class="empty refusal">
      <h1>{error.message}</h1>
      <a class="button" href="/">"Go to the overview"</a>
    </div>
  }
}
