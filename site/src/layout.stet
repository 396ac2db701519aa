// What the screens share.
import avatar { Avatar }
import icons { Icon }
import router
import widgets/dialog
import widgets/menus
import widgets/toasts
import ../../src/account { Me }
import ../../src/business
import ../../src/to_put_right
import ../../src/turns
import ./searches
import ./sign_in { SignInAgain }

// Goes around every screen, including the error page. So it can't await a query.
pub view Layout(children: view()) {
  <title>"Reviews"</title>
  if Server.session_ended { <SignInAgain/> }

  // An invisible screen keeps its typing and its scroll position.
  <div class.signed-out={Server.session_ended}>children()</div>
  <dialog.ConfirmDialog/>
  <toasts.ToastList/>

  // The last title wins, and the screen's may be private.
  if Server.session_ended { <title>"Sign in again"</title> }
}

// Adds the top bar, and keeps the screen up to date with what other people do.
pub view Shell(children: view()) in Layout {
  live me = await Server.account.me()
  live profile = await Server.business.profile()
  live waiting = await Server.turns.count()
  live owed = await Server.to_put_right.count()

  task live { await Server.follow_changes() }

  // Unlike a sign-out, a session that just ends doesn't load the page afresh.
  task forget_searches {
    run while @me is none

    searches.forget_private()
  }

  <div class="shell">
    <header>
      <a class="brand" href="/">
        <Icon name={icons.messages_square}/>
        <span>{@profile.name}</span>
      </a>
      <nav>
        <NavLink href="/" section=""><Icon name={icons.star}/>"Reviews"</NavLink>
        <NavLink href="/track-record" section="track-record">
          <Icon name={icons.chart_bar}/>"Track record"
        </NavLink>
        if @me?.is_owner == true {
          <NavLink href="/to-answer" section="to-answer" count={@waiting}>
            <Icon name={icons.inbox}/>"To answer"
          </NavLink>
          <NavLink href="/to-put-right" section="to-put-right" count={@owed}>
            <Icon name={icons.heart_handshake}/>"To put right"
          </NavLink>
        } else {
          <NavLink href="/my-reviews" section="my-reviews" count={@waiting}>
            <Icon name={icons.user_pen}/>"Your reviews"
          </NavLink>
        }
      </nav>
      <div class="row">
        if @me is some(me) {
          <AccountMenu me={me}/>
        } else {
          <a class="button" href="/sign-in">"Sign in"</a>
        }
      </div>
    </header>
    children()
  </div>
}

// `section` is the first segment of the paths at which this link is the current one.
view NavLink(section: Str, count: Int = 0, children: view(), ...a) {
  live is_current = (router.segments().first() else "") == section

  <a aria-current={if @is_current { "page" }} ...>
    children()
    if count > 0 { <span class="badge">"{count}"</span> }
  </a>
}

view AccountMenu(me: Me) {
  <menus.Menu class="ghost account-menu" aria-label="Account menu">
    view label() {
      <Avatar name={me.name}/>
      <span class="wide-only">{me.name}</span>
    }
    <menus.MenuLink href="/account">"Your account"</menus.MenuLink>
    if me.is_owner {
      <menus.MenuLink href="/business">"Your business"</menus.MenuLink>
      <menus.MenuLink href="/people">"People"</menus.MenuLink>
    }
    <menus.MenuItem on.click={Server.sign_out("/")}>"Sign out"</menus.MenuItem>
  </menus.Menu>
}

// An input and its label. If what's typed is refused, Stet puts the reason after the label, inside
// the div.
pub view Field(label: Str, ...input) {<div><label>{label} <input .../></label></div>}
