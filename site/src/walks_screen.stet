// The first screen lists a walker's own pilgrimages.
import router
import ../../src/credentials { Summary }
import ./layout { Field }
import ./shell { Shell }
import ./stage_badge { StageBadge }
import ./wording { describe, km }

view WalksScreen() at "/" in Shell {
  live walks = await Server.credentials.mine()

  <title>"My walks"</title>
  <header>
    <hgroup>
      <h1>"My walks"</h1>
      <p>"Keep one for each pilgrimage. Nobody else sees it until you send it to the desk."</p>
    </hgroup>
  </header>
  <ul class="walks">
    for walk in @walks { <WalkCard walk={walk}/> }
    <li class="new">
      <form
        on.submit={
          id = await Server.credentials.start(form)
          form.reset()
          router.push("/walks/{id}")
        }
      >
        <Field
          label="Name of a new walk"
          name="title"
          placeholder="Camino Francés, spring"
          required
        />
        <button class="primary">"Start"</button>
      </form>
    </li>
  </ul>
}

view WalkCard(walk: Summary) {
  <li>
    <a class="card" href="/walks/{walk.id}" aria-label={walk.title}>
      <div class="row"><h2>{walk.title}</h2><StageBadge stage={walk.stage}/></div>
      <p class="distance">{km(walk.distance)}</p>
      <p class="muted">{describe(walk.extent)}</p>
    </a>
  </li>
}
