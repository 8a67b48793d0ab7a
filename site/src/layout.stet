// What the screens share.
import avatar { Avatar }
import icons { Icon }
import router
import widgets/dialog
import widgets/toasts
import widgets/tooltips
import ../../src/account
import ./sign_in { SignInAgain }

// Goes around every screen.
pub view Layout(children: view()) {
  <title>"Covered"</title>
  if Server.session_ended { <SignInAgain/> }

  // An invisible screen keeps its typing and its scroll position.
  <div class.signed-out={Server.session_ended}>children()</div>
  <dialog.ConfirmDialog/>
  <toasts.ToastList/>
  <tooltips.Tooltips/>

  // The last title wins, and the screen's may be private.
  if Server.session_ended { <title>"Sign in again"</title> }
}

// The frame for what a visitor can see.
pub view Porch(children: view()) {
  <main class="flow porch">
    <hgroup>
      <p class="wordmark"><Icon name={icons.umbrella}/>"Covered"</p>
      <p>"Take time off, knowing that every duty is in good hands."</p>
    </hgroup>
    children()
  </main>
}

// Goes around the screens that need an account.
pub view Shell(children: view()) in Layout {
  live me = await Server.account.me()

  task live { await Server.follow_changes() }

  <div class="shell side">
    <header>
      <a class="brand" href="/"><Icon name={icons.umbrella}/>"Covered"</a>
      <nav>
        <NavLink section="" href="/"><Icon name={icons.house}/>"Home"</NavLink>
        <NavLink section="calendar" href="/calendar">
          <Icon name={icons.calendar_days}/>"Calendar"
        </NavLink>
        <NavLink section="requests" href="/requests"><Icon name={icons.inbox}/>"Requests"</NavLink>
        <NavLink section="duties" href="/duties">
          <Icon name={icons.clipboard_list}/>"Duties"
        </NavLink>
        if @me.is_manager {
          <NavLink section="people" href="/people"><Icon name={icons.users}/>"People"</NavLink>
          <NavLink section="workdays" href="/workdays">
            <Icon name={icons.calendar_cog}/>"Workdays"
          </NavLink>
        }
      </nav>
      <div class="row signed-in">
        <a class="row" href="/account" aria-label="Your account">
          <Avatar name={@me.name}/><span class="wide-only">{@me.name}</span>
        </a>
        <button
          class="ghost icon end"
          aria-label="Sign out"
          title="Sign out"
          on.click={Server.sign_out("/")}
        >
          <Icon name={icons.log_out}/>
        </button>
      </div>
    </header>
    <main class="flow">children()</main>
  </div>
}

view NavLink(section: Str, children: view(), ...a) {
  <a aria-current={if (router.segments().first() else "") == section { "page" }} ...>
    children()
  </a>
}

// An input and its label. If what's typed is refused, Stet puts the reason after the label, inside
// the div.
pub view Field(label: Str, ...input) {<div><label>{label} <input .../></label></div>}

pub view PersonName(name: Str) {
  <span class="person"><Avatar name={name}/><span class="name">{name}</span></span>
}
