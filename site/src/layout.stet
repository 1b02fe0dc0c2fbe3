// What the screens share.
import avatar { Avatar }
import icons { Icon }
import router
import widgets/dialog
import widgets/menus
import widgets/toasts
import ../../src/account
import ./sign_in { SignInAgain }
import ./unsaved_notices { UnsavedNotices }

// Goes around every screen.
pub view Layout(children: view()) {
  <title>"Glaze Count"</title>
  if Server.session_ended { <SignInAgain/> }

  // An invisible screen keeps its typing and its scroll position.
  <div class.signed-out={Server.session_ended}>children()</div>
  <dialog.ConfirmDialog/>
  <toasts.ToastList/>

  // The last title wins, and the screen's may be private.
  if Server.session_ended { <title>"Sign in again"</title> }
}

// Goes around the screens that a visitor can see.
pub view Doorway(children: view()) in Layout { <Welcome>children()</Welcome> }

pub view Welcome(children: view()) {
  <main class="flow narrow doorway">
    <hgroup class="welcome">
      <Icon name={icons.amphora}/>
      <p class="wordmark">"Glaze Count"</p>
      <p>"Count the powders, and find the batch that nobody wrote down."</p>
    </hgroup>
    children()
  </main>
}

// Goes around the screens that need an account.
pub view Shell(children: view()) in Layout {
  live me = await Server.account.me()

  // Shows what other people have done meanwhile.
  task live { await Server.follow_changes() }

  <div class="shell">
    <header>
      <a class="brand" href="/"><Icon name={icons.amphora}/>"Glaze Count"</a>
      <nav>
        <a href="/" aria-current={current("counts")}><Icon name={icons.scale}/>"Counts"</a>
        <a href="/powders" aria-current={current("powders")}>
          <Icon name={icons.package}/>"Powders"
        </a>
        if @me.allowed.has(:keep_recipes) {
          <a href="/recipes" aria-current={current("recipes")}>
            <Icon name={icons.book_open}/>"Recipes"
          </a>
        }
        if @me.allowed.has(:invite) {
          <a href="/people" aria-current={current("people")}><Icon name={icons.users}/>"People"</a>
        }
      </nav>
      <menus.Menu class="ghost" aria-label="Account menu">
        view label() {
          <Avatar name={@me.name}/><span class="wide-only">{@me.name}</span>
        }
        <menus.MenuLink href="/account">"Your account"</menus.MenuLink>
        <menus.MenuItem on.click={Server.sign_out("/")}>"Sign out"</menus.MenuItem>
      </menus.Menu>
    </header>
    <main class="flow">
      <UnsavedNotices spot={:above_screen}/>
      children()
    </main>
  </div>
}

fn current(section: Str) -> Literal? {
  if (router.segments().first() else "counts") == section { "page" } else { none }
}

// An input and its label. If what's typed is refused, Stet puts the reason after the label, inside
// the div.
pub view Field(label: Str, ...input) {<div><label>{label} <input .../></label></div>}
