// What goes around the screens.
import avatar { Avatar }
import drafts
import icons { Icon }
import router
import widgets/dialog
import widgets/toasts
import ../../src/account
import ./sign_in { SignInAgain }

// Goes around every screen, including the sign-in form.
pub view Layout(children: view()) {
  <title>"Change One Thing"</title>
  if Server.session_ended { <SignInAgain/> }

  // An invisible screen keeps its typing and its scroll position.
  <div class.signed-out={Server.session_ended}>children()</div>
  <dialog.ConfirmDialog/>
  <toasts.ToastList/>

  // The last title wins, and the screen's may be private.
  if Server.session_ended { <title>"Sign in again"</title> }
}

// Goes around the small forms that a visitor can reach.
pub view NarrowPage(children: view()) in Layout { <main class="flow narrow">children()</main> }

// Goes around the screens that need an account.
pub view Shell(children: view()) in Layout {
  live name = await Server.account.my_name()
  live is_teacher = await Server.account.is_teacher()
  live section = router.segments().first() else ""

  task live { await Server.follow_changes() }

  <div class="shell">
    <header>
      <a class="brand" href="/"><Icon name={icons.cooking_pot}/>"Change One Thing"</a>
      <nav aria-label="Main">
        <NavLink to="/" is_current={@section is not "people" | "account"}>
          <Icon name={icons.notebook_pen}/>"Dishes"
        </NavLink>
        if @is_teacher {
          <NavLink to="/people" is_current={@section == "people"}>
            <Icon name={icons.users}/>"People"
          </NavLink>
        }
        <NavLink to="/account" is_current={@section == "account"}>
          <Icon name={icons.circle_user}/>"Account"
        </NavLink>
      </nav>
      <div class="row">
        <span class="row wide-only">
          <Avatar name={@name}/><bdi class="own-name">{@name}</bdi>
        </span>
        // This waits for unfinished saves itself, and holds even if the tab is closed meanwhile.
        <button class="ghost small" on.click={Server.sign_out("/")}>"Sign out"</button>
      </div>
    </header>
    <main class="flow">
      children()
      <drafts.UnsavedDrafts/>
    </main>
  </div>
}

pub view NavLink(to: Href, is_current: Bool, children: view()) {
  <a href={to} aria-current={if is_current { "page" }}>
    children()
  </a>
}

// An input and its label. If what's typed is refused, Stet puts the reason after the label, inside
// the div.
pub view Field(label: Str, ...input) {<div><label>{label} <input .../></label></div>}
