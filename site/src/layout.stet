// What the screens share.
import avatar { Avatar }
import icons { Icon }
import router
import widgets/dialog
import widgets/toasts
import ../../src/account
import ./naming { NamingSwitch }
import ./sign_in { SignInAgain }

// Goes around every screen, including the sign-in form.
pub view Layout(children: view()) {
  <title>"Ensemble Parts"</title>
  if Server.session_ended { <SignInAgain/> }

  // An invisible screen keeps its typing and its scroll position.
  <div class.signed-out={Server.session_ended}>children()</div>

  // The last title wins, and the screen's may be private.
  if Server.session_ended { <title>"Sign in again"</title> }
}

// Goes around a lone form that needs no account.
pub view Narrow(children: view()) in Layout { <main class="flow narrow">children()</main> }

// Goes around the screens that need an account.
pub view Shell(children: view()) in Layout {
  live me = await Server.account.me()

  // This is how a new release reaches every open page.
  task live { await Server.follow_changes() }

  <div class="shell">
    <header>
      <a class="brand" href="/"><Icon name={icons.music_4}/>"Ensemble Parts"</a>
      <Sections me={@me}/>
      <div class="row">
        <div class="wide-only"><NamingSwitch/></div>
        <a class="me" href="/account" aria-label="Your account">
          <Avatar name={@me.name}/>
          <bdi class="wide-only">{@me.name}</bdi>
        </a>
        <button
          class="ghost icon"
          aria-label="Sign out"
          title="Sign out"
          on.click={Server.sign_out("/")}
        >
          <Icon name={icons.log_out}/>
        </button>
      </div>
    </header>
    children()
  </div>
  <dialog.ConfirmDialog/>
  <toasts.ToastList/>
}

view Sections(me: account.Me) {
  <nav aria-label="Main">
    if me.is_performer or not me.is_director {
      <a href="/" aria-current={current_if(["", "parts", "booklets"])}>
        <Icon name={icons.book_open}/>"My parts"
      </a>
    }
    if me.is_director {
      <a href="/songs" aria-current={current_if(["songs"])}>
        <Icon name={icons.list_music}/>"Songs"
      </a>
      <a href="/concerts" aria-current={current_if(["concerts"])}>
        <Icon name={icons.calendar_days}/>"Concerts"
      </a>
      <a href="/singers" aria-current={current_if(["singers"])}>
        <Icon name={icons.mic_vocal}/>"Singers"
      </a>
      <a href="/instruments" aria-current={current_if(["instruments"])}>
        <Icon name={icons.guitar}/>"Instruments"
      </a>
      <a href="/people" aria-current={current_if(["people"])}><Icon name={icons.users}/>"People"</a>
    }
  </nav>
}

fn current_if(sections: [Str]) -> Str? {
  if sections.has(router.segments().first() else "") { "page" } else { none }
}

// An input and its label. If what's typed is refused, Stet puts the reason after the label, inside
// the div.
pub view Field(label: Str, ...input) {<div><label>{label} <input .../></label></div>}
