// What the screens share.
import avatar { Avatar }
import icons { Icon }
import router
import widgets/dialog
import widgets/toasts
import widgets/tooltips
import ../../src/account
import ./sign_in { SignInAgain }

// Goes around every screen.
pub view Layout(children: view()) {
  <title>"The Odd Bed Out"</title>
  if Server.session_ended { <SignInAgain/> }

  // An invisible screen keeps its typing and its scroll position.
  <div class.signed-out={Server.session_ended}>children()</div>
  <dialog.ConfirmDialog/>
  <toasts.ToastList/>
  <tooltips.Tooltips/>

  // The last title wins, and the screen's may be private.
  if Server.session_ended { <title>"Sign in again"</title> }
}

// Goes around the screens that a visitor can open.
pub view Narrow(children: view()) in Layout { <main class="flow narrow">children()</main> }

// Goes around the screens that need an account.
pub view Shell(children: view()) in Layout {
  live name = await Server.account.my_name()
  live is_manager = await Server.account.is_manager()
  live section = router.segments().first() else ""

  task live { await Server.follow_changes() }

  <div class="shell side">
    <header>
      <a class="brand" href="/"><Icon name={icons.bed_single}/>"The Odd Bed Out"</a>
      <nav>
        <a href="/" aria-current={if @section is "" | "cities" { "page" }}>
          <Icon name={icons.route}/>"Tour"
        </a>
        <a href="/lucky" aria-current={if @section == "lucky" { "page" }}>
          <Icon name={icons.star}/>"Lucky room"
        </a>
        <a href="/my-bill" aria-current={if @section == "my-bill" { "page" }}>
          <Icon name={icons.receipt}/>"My bill"
        </a>
        if @is_manager {
          <a href="/bills" aria-current={if @section == "bills" { "page" }}>
            <Icon name={icons.book_open}/>"All bills"
          </a>
          <a href="/people" aria-current={if @section == "people" { "page" }}>
            <Icon name={icons.users}/>"People"
          </a>
        }
      </nav>
      <div class="row me">
        <a href="/account" aria-label="Your account">
          <Avatar name={@name}/><span class="wide-only">{@name}</span>
        </a>
        <button class="ghost icon end" aria-label="Sign out" on.click={Server.sign_out("/")}>
          <Icon name={icons.log_out}/>
        </button>
      </div>
    </header>
    <main class="flow">children()</main>
  </div>
}

// An input and its label. If what's typed is refused, Stet puts the reason after the label, inside
// the div.
pub view Field(label: Str, ...input) {<div><label>{label} <input .../></label></div>}

pub view PersonName(name: Str) {
  <span class="person">
    <Avatar name={name} aria-hidden="true"/><span class="name">{name}</span>
  </span>
}
