// What the screens share.
import avatar { Avatar }
import icons { Icon }
import router
import widgets/dialog
import widgets/toasts
import widgets/tooltips
import ../../src/account
import ./sign_in { SignInAgain }

const app_name = "Who Is Waiting on Whom"

// Goes around every screen.
pub view Layout(children: view()) {
  <title>{app_name}</title>
  if Server.session_ended { <SignInAgain/> }

  // An invisible screen keeps its typing and its scroll position.
  <div class.signed-out={Server.session_ended}>
    children()
    <dialog.ConfirmDialog/>
    <toasts.ToastList/>
    <tooltips.Tooltips/>
  </div>

  // The last title wins, and the screen's may be private.
  if Server.session_ended { <title>"Sign in again"</title> }
}

// Goes around the screens that a visitor can reach.
pub view VisitorLayout(children: view()) in Layout { <Doorway>children()</Doorway> }

// The error page draws this itself, since it takes the place of a screen in any layout.
pub view Doorway(children: view()) {
  <main class="flow doorway">
    <p class="wordmark"><Icon name={icons.waypoints}/>{app_name}</p>
    children()
  </main>
}

// Goes around the screens that need an account.
pub view Shell(children: view()) in Layout {
  live me = await Server.account.me()

  // During a standup, each person's screen follows what the others change.
  task live { await Server.follow_changes() }

  <div class="shell">
    <header>
      <a class="brand" href="/"><Icon name={icons.waypoints}/>{app_name}</a>
      <nav>
        <NavLink to="/"><Icon name={icons.sunrise}/>"My morning"</NavLink>
        <NavLink to="/team"><Icon name={icons.users}/>"Team"</NavLink>
        if @me.is_lead {
          <NavLink to="/overview"><Icon name={icons.workflow}/>"Overview"</NavLink>
          <NavLink to="/people"><Icon name={icons.user_cog}/>"People"</NavLink>
        }
      </nav>
      <div class="row">
        <a class="own-account" href="/account" aria-label="Your account">
          <Avatar name={@me.name}/>
          <span class="own-name wide-only">{@me.name}</span>
        </a>
        <button
          class="ghost icon"
          aria-label="Sign out"
          data-tip="Sign out"
          on.click={Server.sign_out("/")}
        >
          <Icon name={icons.log_out}/>
        </button>
      </div>
    </header>
    children()
  </div>
}

view NavLink(to: Href, children: view()) {
  live is_current = "/{router.segments().join("/")}" == "{to}"

  <a href={to} aria-current={if @is_current { "page" }}>
    children()
  </a>
}

// An input and its label. If what's typed is refused, Stet puts the reason after the label, inside
// the div.
pub view Field(label: Str, ...input) {<div><label>{label} <input .../></label></div>}
