// What the screens share.
import avatar { Avatar }
import drafts
import icons { Icon }
import locale
import router
import time { Date }
import widgets/dialog
import widgets/toasts
import ../../src/account
import ./sign_in { SignInAgain }

// Goes around every screen.
pub view Layout(children: view()) {
  task live { await Server.follow_changes() }

  <title>"The Official Record"</title>
  if Server.session_ended { <SignInAgain/> }

  // An invisible screen keeps its typing and its scroll position.
  <div class="shell" class.signed-out={Server.session_ended}>children()</div>
  <dialog.ConfirmDialog/>
  <toasts.ToastList/>

  // The last title wins, and the screen's may be private.
  if Server.session_ended { <title>"Sign in again"</title> }
}

// Goes around the screens that need no account.
pub view PublicLayout(children: view()) in Layout { <PublicFrame>children()</PublicFrame> }

pub view PublicFrame(children: view()) {
  <header>
    <Brand/>
    <div class="row end tight">
      <a class="button ghost small" href="/members">"Members"</a>
      <a class="button ghost small" href="/desk" aria-label="Transcript desk">
        <span class="wide-only">"Transcript desk"</span><span class="narrow-only">"Desk"</span>
      </a>
    </div>
  </header>
  <main class="flow">children()</main>
}

// Goes around the screens of reporters and editors.
pub view DeskLayout(children: view()) in Layout {
  live me = await Server.account.profile()
  live section = router.segments().first() else ""

  <header>
    <Brand/>
    <nav>
      <a href="/desk" aria-current={if @section == "desk" { "page" }}>
        <Icon name={icons.keyboard}/>"Desk"
      </a>
      <a href="/"><Icon name={icons.book_open}/>"Record"</a>
      <a href="/roll" aria-current={if @section == "roll" { "page" }}>
        <Icon name={icons.scroll_text}/>"Roll"
      </a>
      if @me.is_editor {
        <a href="/people" aria-current={if @section == "people" { "page" }}>
          <Icon name={icons.users}/>"People"
        </a>
      }
    </nav>
    <div class="row">
      <a class="button ghost" href="/account" aria-label="Your account">
        <Avatar name={@me.name}/>
        <span class="wide-only">{@me.name}</span>
      </a>
      <button class="ghost small" on.click={Server.sign_out("/")}>"Sign out"</button>
    </div>
  </header>
  <main class="flow">
    children()
    <drafts.UnsavedDrafts/>
  </main>
}

view Brand() {
  <a class="brand" href="/"><Icon name={icons.landmark}/>"The Official Record"</a>
}

pub view BackToSitting(day: Date) {
  <a class="back" href="/desk/{day}"><Icon name={icons.arrow_left}/>{locale.date(day, :full)}</a>
}

// An input and its label. If what's typed is refused, Stet puts the reason after the label, inside
// the div.
pub view Field(label: Str, ...input) {<div><label>{label} <input .../></label></div>}
