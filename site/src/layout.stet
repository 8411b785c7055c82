// What the screens share.
import avatar { Avatar }
import drafts
import icons { Icon }
import router
import widgets/dialog
import widgets/toasts
import ../../src/account { Me }
import ./sign_in { SignInAgain }

// Goes around every screen.
pub view Layout(children: view()) {
  live me = await Server.account.me()

  task live { await Server.follow_changes() }

  <title>"Water Shutoff Notices"</title>
  if Server.session_ended { <SignInAgain/> }

  // An invisible screen keeps its typing and its scroll position.
  <div class="shell" class.signed-out={Server.session_ended}>
    <header>
      <a class="brand" href="/"><Icon name={icons.droplets}/>"Water Shutoff Notices"</a>
      if @me is some(me) {
        if not me.allowed.is_empty() { <StaffMenu me={me}/> }
        <a class="row account-link" href="/account" aria-label="Your account">
          <Avatar name={me.name}/>
          <span class="wide-only">{me.name}<small>{me.role.label}</small></span>
        </a>
      } else {
        <a class="button account-link" href="/sign-in">"Sign in or join"</a>
      }
    </header>
    <main class="flow">
      children()
      <drafts.UnsavedDrafts/>
    </main>
  </div>
  <dialog.ConfirmDialog/>
  <toasts.ToastList/>

  // The last title wins, and the screen's may be private.
  if Server.session_ended { <title>"Sign in again"</title> }
}

view StaffMenu(me: Me) {
  live section = router.segments().first() else ""

  <nav>
    <a href="/" aria-current={if @section == "" { "page" }}>
      <Icon name={icons.megaphone}/>"Board"
    </a>
    <a href="/jobs" aria-current={if @section is "jobs" | "new-job" { "page" }}>
      <Icon name={icons.wrench}/>"Jobs"
    </a>
    <a href="/network" aria-current={if @section == "network" { "page" }}>
      <Icon name={icons.waypoints}/>"Network"
    </a>
    if me.allowed.has(:manage_people) {
      <a href="/people" aria-current={if @section == "people" { "page" }}>
        <Icon name={icons.users}/>"People"
      </a>
    }
  </nav>
}

// An input and its label. If what's typed is refused, Stet puts the reason after the label, inside
// the div.
pub view Field(label: Str, ...input) {<div><label>{label} <input .../></label></div>}
