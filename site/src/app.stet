// The page. Each screen is a view with an address. To add one, write it in a file of its own and
// import that file here.
import calls { CallError }
import site
import ./account_screen
import ./checklist_screen
import ./entry_screen
import ./guide_screen
import ./layout { VisitorLayout }
import ./people_screen
import ./recap_screen
import ./reset_screens
import ./welcome { Strangers, Welcome }
import ./writers/cast_screens
import ./writers/episodes_screen
import ./writers/orders_screen
import ./writers/preview_screen
import ./writers/script_screen

const config = site.Config {}

// This takes a screen's place if there's no such address, or if a query that the screen awaits is
// refused.
view ErrorPage(error: CallError) at else in VisitorLayout {
  // If a session has just ended, the layout is already offering a sign-in.
  if error.kind is :signed_out and not Server.session_ended {
    <Welcome/>
  } else {
    <div class="empty refusal">
      <Strangers/>
      <h1>{error.message}</h1>
      <a class="button primary" href="/">"Back to your guide"</a>
    </div>
  }
}
