// The frames that go around the screens.
import avatar { Avatar }
import icons { Icon }
import router
import widgets/dialog
import widgets/toasts
import ../../src/account
import ../../src/batches
import ./sign_in { SignInAgain }

// Goes around every screen.
pub view Layout(children: view()) {
  <title>"Dye Lot Partners"</title>
  if Server.session_ended { <SignInAgain/> }

  // An invisible screen keeps its typing and its scroll position.
  <div class.signed-out={Server.session_ended}>children()</div>
  <dialog.ConfirmDialog/>
  <toasts.ToastList/>

  // The last title wins, and the screen's may be private.
  if Server.session_ended { <title>"Sign in again"</title> }
}

// Goes around a visitor's forms.
pub view Plain(children: view()) in Layout {
  <main class="flow narrow">children()</main>
}

// Goes around the screens that need an account.
pub view Shell(children: view()) in Layout {
  live profile = await Server.account.my_profile()
  live is_planner = await Server.account.is_planner()
  live to_do = await Server.batches.to_do()

  task live { await Server.follow_changes() }

  <div class="shell">
    <header>
      <a class="brand" href="/"><Icon name={icons.blend}/>"Dye Lot Partners"</a>
      <nav>
        <a href="/" aria-current={current("")}><Icon name={icons.layout_grid}/>"Board"</a>
        <a href="/batches" aria-current={current("batches")}>
          <Icon name={icons.droplets}/>
          "Batches"
          if not @to_do.is_empty() {
            <span class="badge primary" title="Waiting for you">{@to_do.size}</span>
          }
        </a>
        if @is_planner {
          <a href="/plan" aria-current={current("plan")}>
            <Icon name={icons.clipboard_list}/>"Plan"
          </a>
          <a href="/all-requests" aria-current={current("all-requests")}>
            <Icon name={icons.spool}/>"Requests"
          </a>
          <a href="/shades" aria-current={current("shades")}>
            <Icon name={icons.swatch_book}/>"Shades"
          </a>
          <a href="/people" aria-current={current("people")}><Icon name={icons.users}/>"People"</a>
        } else {
          <a href="/requests" aria-current={current("requests")}>
            <Icon name={icons.spool}/>"My requests"
          </a>
        }
      </nav>
      <div class="row">
        <a class="account" href="/account" aria-label="Your account">
          <Avatar name={@profile.name}/>
          <span class="wide-only">{@profile.name}</span>
        </a>
        <button class="ghost small" on.click={Server.sign_out("/")}>"Sign out"</button>
      </div>
    </header>
    <main class="flow">children()</main>
  </div>
}

// Gives `aria-current` to the link for the part of the app that's open.
fn current(section: Str) -> Literal? {
  if (router.segments().first() else "") == section { "page" } else { none }
}

// An input and its label. If what's typed is refused, Stet puts the reason after the label, inside
// the div.
pub view Field(label: Str, ...input) {<div><label>{label} <input .../></label></div>}
