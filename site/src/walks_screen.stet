// The first screen lists a walker's own pilgrimages.
import router
import ../../src/account
import ../../src/atlas
import ../../src/credentials { Summary }
import ./layout { Field }
import ./shell { Shell }
import ./stage_badge { StageBadge }
import ./wording { dates, km }

view WalksScreen() at "/" in Shell {
  live walks = await Server.credentials.mine()
  live me = await Server.account.me()
  live known = await Server.atlas.whole()

  <title>"My walks"</title>
  <header>
    <hgroup>
      <h1>"My walks"</h1>
      <p>"Keep one for each pilgrimage. Nobody else sees it until you send it to the desk."</p>
    </hgroup>
  </header>
  <Reminders me={@me} has_paths={not @known.paths.is_empty()}/>
  <ul class="walks">
    for walk in @walks { <WalkCard walk={walk}/> }
    <li class="new">
      <form
        on.submit={
          id = await Server.credentials.start(form)
          form.reset()
          router.push("/walks/{id}")
        }
      >
        <Field
          label="Name of a new walk"
          name="title"
          placeholder="Camino Francés, spring"
          required
        />
        <button class="primary">"Start"</button>
      </form>
    </li>
  </ul>
}

// Keepers and volunteers land here too, so it points them to their work.
view Reminders(me: account.Me, has_paths: Bool) {
  if not has_paths {
    <p class="alert warning">
      <span>
        "No paths have been entered yet, so no walk can be measured. "
        if me.is_volunteer { <a href="/paths">"Enter the paths"</a> }
      </span>
    </p>
  }
  if me.stays_to_answer > 0 {
    <p class="alert primary">
      <a href="/stays">"{me.stays_to_answer.with_noun("stay needs", "stays need")} your word"</a>
    </p>
  }
  if me.at_the_desk > 0 {
    <p class="alert primary">
      <a href="/desk">
        "{me.at_the_desk.with_noun("credential is", "credentials are")} waiting at the desk"
      </a>
    </p>
  }
}

view WalkCard(walk: Summary) {
  <li>
    <a class="card" href="/walks/{walk.id}" aria-label={walk.title}>
      <div class="row"><h2>{walk.title}</h2><StageBadge stage={walk.stage}/></div>
      <p class="distance">{km(walk.distance)}</p>
      if walk.extent is some(extent) {
        <p>"{extent.from} to {extent.to}"</p>
        <p class="muted">{dates(extent.first, extent.last)}</p>
      } else {
        <p class="muted">"No stamps yet"</p>
      }
    </a>
  </li>
}
