// What the screens share.
import avatar { Avatar }
import icons { Icon }
import router
import widgets/toasts
import widgets/tooltips
import ../../src/account
import ./figures { Isolated }
import ./sign_in { SignInAgain }

// Goes around every screen, including the sign-in form.
pub view Layout(children: view()) {
  <title>"Called It"</title>
  if Server.session_ended { <SignInAgain/> }

  // An invisible screen keeps its typing and its scroll position.
  <div class.signed-out={Server.session_ended}>children()</div>
  <toasts.ToastList/>
  <tooltips.Tooltips/>

  // The last title wins, and the screen's may be private.
  if Server.session_ended { <title>"Sign in again"</title> }
}

// Goes around the screens that need no account.
pub view Lobby(children: view()) in Layout { <main class="flow narrow">children()</main> }

// Goes around the screens that need an account.
pub view Shell(children: view()) in Layout {
  live me = await Server.account.me()
  live section: Text = router.segments().first() else "questions"

  task live { await Server.follow_changes() }

  <div class="shell">
    <header>
      <a class="brand" href="/"><Icon name={icons.target}/>"Called It"</a>
      <nav>
        <a href="/" aria-current={if @section == "questions" { "page" }}>
          <Icon name={icons.list_checks}/>"Questions"
        </a>
        <a href="/leaderboard" aria-current={if @section == "leaderboard" { "page" }}>
          <Icon name={icons.trophy}/>"Leaderboard"
        </a>
        <a
          href="/forecasters/{@me.id}"
          aria-current={if router.segments().last() == @me.id { "page" }}
        >
          <Icon name={icons.chart_line}/>"My record"
        </a>
        if @me.is_moderator {
          <a href="/people" aria-current={if @section == "people" { "page" }}>
            <Icon name={icons.users}/>"People"
          </a>
        }
      </nav>
      <div class="row">
        <a class="person" href="/account" aria-label="Your account">
          <Avatar name={@me.name}/><span class="name wide-only"><Isolated text={@me.name}/></span>
        </a>
        <button class="ghost small" on.click={Server.sign_out("/")}>"Sign out"</button>
      </div>
    </header>
    <main class="flow">children()</main>
  </div>
}

// An input and its label. If what's typed is refused, Stet puts the reason after the label, inside
// the div.
pub view Field(label: Str, ...input) {<div><label>{label} <input .../></label></div>}

// A field of any kind, with a hint under it.
pub view Hinted(label: Str, hint: Str, children: view()) {
  <div><label>{label} children()</label><small class="muted">{hint}</small></div>
}
