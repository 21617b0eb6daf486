// What the screens share.
import icons
import icons { Icon }
import router
import widgets/dialog
import widgets/toasts
import ../../src/account
import ./sign_in { SignInAgain }

// Goes around every screen.
pub view Layout(children: view()) {
  <title>"Whose Water Is Next"</title>
  if Server.session_ended { <SignInAgain/> }

  // An invisible screen keeps its typing and its scroll position.
  <div class.signed-out={Server.session_ended}>children()</div>
  <dialog.ConfirmDialog/>
  <toasts.ToastList/>

  // The last title wins, and the screen's may be private.
  if Server.session_ended { <title>"Sign in again"</title> }
}

// The bar on top, which offers each person only the screens that are theirs.
pub view Shell(children: view()) in Layout {
  live me = await Server.account.me()

  task live { await Server.follow_changes() }

  <div class="shell">
    <header>
      <a class="brand" href="/"><Icon name={icons.waves}/>"Whose Water Is Next"</a>
      <nav>
        <a href="/" aria-current={current("")}><Icon name={icons.droplets}/>"Board"</a>
        <a href="/turns" aria-current={current("turns")}><Icon name={icons.scroll_text}/>"Log"</a>
        if @me?.is_rider == true {
          <a href="/desk" aria-current={current("desk")}><Icon name={icons.gauge}/>"Desk"</a>
          <a href="/farms" aria-current={current("farms")}><Icon name={icons.sprout}/>"Farms"</a>
          <a href="/people" aria-current={current("people")}><Icon name={icons.users}/>"People"</a>
        }
      </nav>
      <div class="row">
        if @me is some(me) {
          <a class="who" href="/account">{me.name}</a>
          <button class="ghost small" on.click={Server.sign_out("/")}>"Sign out"</button>
        } else {
          <a class="button small" href="/sign-in">"Sign in"</a>
        }
      </div>
    </header>
    children()
  </div>
}

fn current(section: Str) -> Literal? {
  if (router.segments().first() else "") == section { "page" } else { none }
}

// For a screen that's one small thing in the middle, such as the sign-in form.
pub view Centered(children: view()) in Shell { <main class="flow centered">children()</main> }

// An input and its label. If what's typed is refused, Stet puts the reason after the label, inside
// the div.
pub view Field(label: Str, hint: Str = "", ...input) {
  <div>
    <label>{label} <input .../></label>
    if not hint.is_empty() { <small class="muted">{hint}</small> }
  </div>
}
