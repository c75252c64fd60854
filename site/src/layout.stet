// The frames that go around the screens.
import avatar { Avatar }
import icons { Icon }
import router
import widgets/dialog
import widgets/toasts
import ../../src/account
import ../../src/cases
import ./shared_glossary { FollowGlossary }
import ./sign_in { SignInAgain }

// Goes around every screen.
pub view Layout(children: view()) {
  task live { await Server.follow_changes() }

  <title>"What Happens to the Subscription"</title>
  if Server.session_ended { <SignInAgain/> }

  // An invisible screen keeps its typing and its scroll position.
  <div class.signed-out={Server.session_ended}>children()</div>
  <dialog.ConfirmDialog/>
  <toasts.ToastList/>

  // The last title wins, and the screen's may be private.
  if Server.session_ended { <title>"Sign in again"</title> }
}

// A frame for signing in, and for anything else that's shown without the app's own bar.
pub view Lobby(children: view()) {
  <main class="flow narrow lobby">
    <hgroup>
      <Icon name={icons.route}/>
      <strong>"What Happens to the Subscription"</strong>
      <p>"The rules that engineers keep, checked against what support tells customers."</p>
    </hgroup>
    children()
  </main>
}

// Goes around the screens for colleagues.
pub view Shell(children: view()) in Layout {
  live me = await Server.account.me()
  live unsettled = await Server.cases.count_unsettled()

  <FollowGlossary/>
  <div class="shell">
    <header>
      <a class="brand" href="/"><Icon name={icons.route}/>"What Happens"</a>
      <nav>
        <NavLink to="/">
          <Icon name={icons.scale}/>
          "Overview"
          if @unsettled > 0 {
            <span class="badge danger">
              "{@unsettled}" <span class="sr-only">" unsettled"</span>
            </span>
          }
        </NavLink>
        <NavLink to="/rules"><Icon name={icons.table}/>"Rules"</NavLink>
        <NavLink to="/cases"><Icon name={icons.messages_square}/>"Cases"</NavLink>
        <NavLink to="/changes"><Icon name={icons.git_pull_request}/>"Changes"</NavLink>
        <NavLink to="/glossary"><Icon name={icons.book_open}/>"Glossary"</NavLink>
        if @me.is_admin {
          <NavLink to="/people"><Icon name={icons.users}/>"People"</NavLink>
        }
      </nav>
      <div class="row">
        <a href="/account" aria-label="Your account"><Avatar name={@me.name}/></a>
        <button class="ghost" on.click={Server.sign_out("/")}>"Sign out"</button>
      </div>
    </header>
    <main class="flow">children()</main>
  </div>
}

view NavLink(to: Href, children: view()) {
  live section = router.segments().first() else ""
  live is_current = to.text().strip_prefix("/") == @section

  <a href={to} aria-current={if @is_current { "page" }}>
    children()
  </a>
}

// An input and its label. If what's typed is refused, Stet puts the reason after the label, inside
// the div.
pub view Field(label: Str, ...input) {<div><label>{label} <input .../></label></div>}

pub view LongField(label: Str, ...textarea) {
  <div><label>{label} <textarea rows="2" ...></textarea></label></div>
}
