// The page. Each screen is a view with an address, in one of the files that's imported here.
import calls { CallError }
import drafts
import site
import ./layout { PublicFrame, PublicLayout }
import ./account_screen
import ./board_screen
import ./desk_screen
import ./home_screen
import ./join_screen
import ./member_screens
import ./people_screen
import ./record_screen
import ./reset_screens
import ./roll_screen
import ./sign_in { SignInForm }
import ./turn_screen

// The page's settings, which an ordinary app leaves as they are.
const config = site.Config {}

// This takes a screen's place if there's no such address, or if a query that the screen awaits is
// refused.
view ErrorPage(error: CallError) at else in PublicLayout {
  // If a session has just ended, the layout is already offering a sign-in.
  if error.kind is :signed_out and not Server.session_ended {
    // The desk's layout has been refused too, so nothing else draws a header.
    <PublicFrame><SignInForm/></PublicFrame>
  } else {
    <h1>{error.message}</h1>
    <a href="/">"Go to the record"</a>

    // A reporter lands here if their turn is handed over while they're typing it.
    <drafts.UnsavedDrafts/>
  }
}
