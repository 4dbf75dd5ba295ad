// What the screens share.
import avatar { Avatar }
import icons { Icon }
import router
import widgets/dialog
import widgets/toasts
import ../../src/account
import ../../src/parts_room
import ./sign_in { SignInAgain }

// Goes around every screen, including the sign-in form.
pub view Layout(children: view()) {
  <title>"Shim Stacks"</title>
  if Server.session_ended { <SignInAgain/> }

  // An invisible screen keeps its typing and its scroll position.
  <div class.signed-out={Server.session_ended}>children()</div>
  <dialog.ConfirmDialog/>
  <toasts.ToastList/>

  // The last title wins, and the screen's may be private.
  if Server.session_ended { <title>"Sign in again"</title> }
}

// Goes around what's shown in place of the shell, such as the sign-in form.
pub view Lobby(children: view()) {
  <main class="flow narrow lobby">
    <p class="brand"><Icon name={icons.aperture}/>"Shim Stacks"</p>
    children()
  </main>
}

// Goes around the screens that need an account.
pub view Shell(children: view()) in Layout {
  live name = await Server.account.my_name()
  live is_keeper = await Server.account.is_keeper()

  // The bench and the parts room each see what the other does as it happens.
  task live { await Server.follow_changes() }

  <div class="shell">
    <header>
      <a class="brand" href="/"><Icon name={icons.aperture}/>"Shim Stacks"</a>
      <nav>
        if @is_keeper { <PartsRoomLink/> }
        <a href="/bench" aria-current={current_if("bench")}><Icon name={icons.layers}/>"Bench"</a>
        <a href="/orders" aria-current={current_if("orders")}>
          <Icon name={icons.clipboard_list}/>"Orders"
        </a>
        if @is_keeper {
          <a href="/stock" aria-current={current_if("stock")}><Icon name={icons.boxes}/>"Stock"</a>
          <a href="/people" aria-current={current_if("people")}>
            <Icon name={icons.users}/>"People"
          </a>
        }
      </nav>
      <div class="row">
        <a class="me" href="/account" aria-label="Your account">
          <Avatar name={@name}/>
          <span class="wide-only">{@name}</span>
        </a>
        // This waits for unfinished saves itself, and holds even if the tab is closed meanwhile.
        <button class="ghost small" on.click={Server.sign_out("/")}>"Sign out"</button>
      </div>
    </header>
    <main class="flow">children()</main>
  </div>
}

view PartsRoomLink() {
  live backlog = Server.parts_room.backlog()

  <a href="/parts-room" aria-current={current_if("parts-room")}>
    <Icon name={icons.inbox}/>
    "Parts room"
    if @backlog is some(count) and count > 0 { <span class="badge backlog">{count}</span> }
  </a>
}

fn current_if(section: Str) -> Literal? {
  if (router.segments().first() else "") == section { "page" } else { none }
}

// An input and its label. If what's typed is refused, Stet puts the reason after the label, inside
// the div.
pub view Field(label: Str, ...input) {<div><label>{label} <input .../></label></div>}

// A field for a whole number, with its unit beside it.
pub view NumberField(label: Str, unit: Str, ...input) {
  <div>
    <label>
      {label}
      <span class="input">
        <input inputmode="numeric" autocomplete="off" aria-label={label} required .../>
        <span class="unit">{unit}</span>
      </span>
    </label>
  </div>
}
