// The frame around every screen that needs an account.
import avatar { Avatar }
import icons { Icon }
import router
import ../../src/account
import ./layout { Layout }
import ./scallop { Scallop }

pub view Shell(children: view()) in Layout {
  live me = await Server.account.me()

  task live { await Server.follow_changes() }

  <div class="shell">
    <header>
      <a class="brand" href="/"><Scallop/>"Pilgrim Desk"</a>
      <nav>
        <a href="/" aria-current={current("walks")}><Icon name={icons.footprints}/>"My walks"</a>
        if @me.is_keeper {
          <a href="/stays" aria-current={current("stays")}>
            <Icon name={icons.bed_double}/>"Stays"<Waiting count={@me.stays_to_answer}/>
          </a>
        }
        if @me.is_volunteer {
          <a href="/desk" aria-current={current("desk")}>
            <Icon name={icons.stamp}/>"Desk"<Waiting count={@me.at_the_desk}/>
          </a>
        }
        <a href="/paths" aria-current={current("paths")}><Icon name={icons.map}/>"Paths"</a>
        if @me.is_volunteer {
          <a href="/keepers" aria-current={current("keepers")}>
            <Icon name={icons.key_round}/>"Keepers"
          </a>
          <a href="/people" aria-current={current("people")}><Icon name={icons.users}/>"People"</a>
        }
      </nav>
      <div class="row">
        <a class="account" href="/account" aria-label="Your account">
          <Avatar name={@me.name}/>
          <span class="wide-only">{@me.name}</span>
        </a>
        // This waits for unfinished saves itself, and holds even if the tab is closed meanwhile.
        <button class="ghost small" on.click={Server.sign_out("/")}>"Sign out"</button>
      </div>
    </header>
    <main class="flow">children()</main>
  </div>
}

view Waiting(count: Int) {
  if count > 0 { <span class="waiting">{count}</span> }
}

fn current(section: Str) -> Literal? {
  if (router.segments().first() else "walks") == section { "page" } else { none }
}
