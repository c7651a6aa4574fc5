// The frame around the screens that need an account.
import avatar { Avatar }
import icons { Icon }
import router
import widgets/dialog
import widgets/toasts
import widgets/tooltips
import ../../src/account
import ./layout { Layout }

pub view Shell(children: view()) in Layout {
  live me = await Server.account.me()

  task live { await Server.follow_changes() }

  <div class="shell">
    <header>
      <a class="brand" href="/"><Icon name={icons.drum}/>"The Length of the Parade"</a>
      <nav>
        <NavLink screen=""><Icon name={icons.flag}/>"Parade"</NavLink>
        if @me.role is :director {
          <NavLink screen="order"><Icon name={icons.list_ordered}/>"Order"</NavLink>
          <NavLink screen="avenue"><Icon name={icons.ruler}/>"Avenue"</NavLink>
          <NavLink screen="people"><Icon name={icons.users}/>"People"</NavLink>
        }
        <NavLink screen="changes"><Icon name={icons.scroll_text}/>"Changes"</NavLink>
      </nav>
      <div class="row">
        <a class="account" href="/account" aria-label="Your account">
          <Avatar name={@me.name}/>
          <span class="wide-only">{@me.name}</span>
        </a>
        <button
          class="ghost icon"
          aria-label="Sign out"
          data-tip="Sign out"
          on.click={Server.sign_out("/")}
        >
          <Icon name={icons.log_out}/>
        </button>
      </div>
    </header>
    <main class="flow">children()</main>
  </div>
  <dialog.ConfirmDialog/>
  <toasts.ToastList/>
  <tooltips.Tooltips/>
}

view NavLink(screen: Str, children: view()) {
  is_current = (router.segments().first() else "") == screen

  <a
    href={if screen.is_empty() { "/" } else { "/{screen}" }}
    aria-current={if is_current { "page" }}
  >
    children()
  </a>
}
