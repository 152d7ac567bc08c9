// The frames that go around the screens.
import avatar { Avatar }
import icons { Icon }
import router
import widgets/dialog
import widgets/menus
import widgets/toasts
import /src/account { Profile }
import ./sign_in { SignInAgain }

pub const app_name = "Who's Who So Far"

// Goes around every screen.
pub view Layout(children: view()) {
  <title>{app_name}</title>
  if Server.session_ended { <SignInAgain/> }

  // An invisible screen keeps its typing and its scroll position.
  <div class.signed-out={Server.session_ended}>children()</div>
  <dialog.ConfirmDialog/>
  <toasts.ToastList/>

  // The last title wins, and the screen's may be a spoiler for whoever signs in next.
  if Server.session_ended { <title>"Sign in again"</title> }
}

// Goes around the screens that need no account.
pub view VisitorLayout(children: view()) in Layout { <main class="flow narrow">children()</main> }

// Goes around the screens that need an account.
pub view Shell(children: view()) in Layout {
  live me = await Server.account.me()

  task live { await Server.follow_changes() }

  <div class="shell">
    <header>
      <a class="brand" href="/"><Icon name={icons.venetian_mask}/>{app_name}</a>
      <nav aria-label="Main">
        <a href="/" aria-current={if section(0) is "" | "characters" { "page" }}>
          <Icon name={icons.book_open}/>
          "My guide"
        </a>
        <a href="/episodes" aria-current={if section(0) == "episodes" { "page" }}>
          <Icon name={icons.tv}/>
          "My episodes"
        </a>
        if @me.is_writer {
          <a href="/writers/episodes" aria-current={if section(0) == "writers" { "page" }}>
            <Icon name={icons.pencil_line}/>
            "Writers' room"
          </a>
        }
      </nav>
      <div class="row"><AccountMenu me={@me}/></div>
    </header>
    <main class="flow">children()</main>
  </div>
}

view AccountMenu(me: Profile) {
  <menus.Menu class="ghost" aria-label="Account">
    view label() {
      <Avatar name={me.name}/>
      <span class="wide-only">{me.name}</span>
    }
    <menus.MenuLink href="/account">"Your password"</menus.MenuLink>
    if me.is_admin { <menus.MenuLink href="/people">"People"</menus.MenuLink> }
    <menus.MenuItem on.click={Server.sign_out("/")}>"Sign out"</menus.MenuItem>
  </menus.Menu>
}

// One segment of the current address, or "" if it has too few.
pub fn section(depth: Int) -> Text { router.segments().get(depth) else "" }

// An input and its label. If what's typed is refused, Stet puts the reason after the label, inside
// the div.
pub view Field(label: Str, ...input) {<div><label>{label} <input .../></label></div>}
