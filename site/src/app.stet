// The page. Each screen is a view with an address, in one of the files that's imported here.
import calls { CallError }
import site
import ./layout { Layout, LobbyFrame }
import ./absences_screen
import ./account_screen
import ./calendar_screen
import ./contracts_screen
import ./history_screen
import ./people_screen
import ./planner_screen
import ./reset_screens
import ./rules_screen
import ./sign_in { SignInForm }
import ./stand_ins_screen

// The page's settings, which an ordinary app leaves as they are.
const config = site.Config {}

// This takes a screen's place if there's no such address, or if a query that the screen awaits is
// refused.
view ErrorPage(error: CallError) at else in Layout {
  <LobbyFrame>
    // If a session has just ended, the layout is already offering a sign-in.
    if error.kind is :signed_out and not Server.session_ended {
      <SignInForm/>
    } else {
      <h1>{error.message}</h1>
      <a href="/">"Go to the first screen"</a>
    }
  </LobbyFrame>
}
