// The page. A screen is only served if its file is imported here.
import calls { CallError }
import site
import ./layout { Layout }
import ./account_screen
import ./all_requests_screen
import ./batch_screen
import ./batches_screen
import ./board_screen
import ./my_requests_screen
import ./people_screen
import ./plan_screen
import ./request_form
import ./reset_screens
import ./shades_screen
import ./vat_screen
import ./welcome { Welcome }

const config = site.Config {}

// This takes a screen's place if there's no such address, or if a query that the screen awaits is
// refused.
view ErrorPage(error: CallError) at else in Layout {
  // If a session has just ended, the layout is already offering a sign-in.
  if error.kind is :signed_out and not Server.session_ended {
    <Welcome/>
  } else {
    <main class="flow narrow">
      <h1>{error.message}</h1>
      <a href="/">"Go to the board"</a>
    </main>
  }
}
