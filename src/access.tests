import calls { Edit }
import server/access_test { Customer }
import server/scenarios { TestClient, anonymous }
import server/two_worlds
import ../share/geography { Path, Town }
import ./atlas
import ./main { play }
import ./people
import ./stamps
import ./vouching
import ./helpers/accounts { invited, joined, keeper_in, signed_in }
import ./helpers/decisions { certify, first_question, rule_on }
import ./helpers/maps { merge_towns }
import ./helpers/samples { may }
import ./helpers/walks { draft_walk, send_to_desk, sent_walk, sheet_for }

// This fails if a user can see or change what's another's, or use what's only for staff. It finds
// each export by itself. What the app is meant to share is listed here.
test "each route keeps users apart" with scenarios {
  set_time_limit(5m)
  access_test.run(play, set_up_users, [
    :shared("/_calls/account/join"),
    :shared("/_calls/reset/*"),
    :shared("/_calls/atlas/whole"),
    :shared_input("POST /_calls/stamps/add", "town"),  // Anyone may pass through any town.
    :shared_input("POST /_calls/stamps/put_back", "town"),
  ])
}

// The test above lets a `:shared` route send anything. This one plays a scene twice, changing only
// a secret, and fails if any route then sends an outsider something different.
test "only staff can tell what a member's email address is" with scenarios {
  set_time_limit(5m)
  two_worlds.run(play, worlds => {
    (admin, (bo, _)) = (signed_in("admin"), invited("bo"))
    _ = worlds.secretly_either(
      owner: admin,
      outsiders: [bo, anonymous()],
      () => admin.post_call(Server.people.invite("Ann", "ann@example.com", :walker)),
      () => admin.post_call(Server.people.invite("Ann", "amy@example.com", :walker)),
    )
  })
}

test "nobody can tell where a walker is while their credential is a draft" with scenarios {
  set_time_limit(5m)
  two_worlds.run(play_with_towns, worlds => {
    (admin, ana) = (signed_in("admin"), joined("ana"))
    (kike, _) = keeper_in(admin, "kike", "Sarria")
    _ = worlds.secretly(owner: ana, outsiders: [admin, kike, joined("bo"), anonymous()], () => {
      id = draft_walk(ana, "Sarria 1")
      ana.post_call(Server.stamps.add(id, 2, may(2), "Casa Cruz"))
    })
  })
}

test "a keeper can't tell where else a walker has been" with scenarios {
  set_time_limit(5m)
  two_worlds.run(play_with_towns, worlds => {
    (ana, (kike, _)) = (joined("ana"), keeper_in(signed_in("admin"), "kike", "Sarria"))
    id = draft_walk(ana, "Sarria 1, Portomarín 2")
    _ = worlds.secretly_either(
      owner: ana,
      outsiders: [kike],
      () => ana.post_call(Server.stamps.add(id, 3, may(3), "Casa Cruz")),
      () => ana.post_call(Server.stamps.add(id, 1, may(9), "Bar Sol")),
    )
    send_to_desk(ana, id)
    expect kike.send(Server.vouching.requests()).size == 1
  })
}

fn play_with_towns(scene: fn()) {
  play(() => {
    admin = signed_in("admin")
    for name in ["Sarria", "Portomarín", "Melide"] {
      _ = admin.send(Server.atlas.add_town(Town { name, latitude: 42.8, longitude: -7.5 }))
    }

    admin.send(Server.atlas.add_path(1, 2, 45, ""))
    scene()
  })
}

// What a lower role may use comes after `except`, so that a route that's added later is refused
// too.
const only_for_admins = """
  /_calls/people/* except /_calls/people/list /_calls/people/invite /_calls/people/withdraw
  /_calls/people/set_disabled /_calls/people/rename
  """

const only_for_volunteers = """
  /_calls/certificates/* /_calls/desk/* /_calls/keepers/* /_calls/merges/* /_calls/people/*
  /_calls/atlas/* except /_calls/atlas/whole
  """

// This is called for each of two users, on one server. If the test can't make an export work, it
// prints a line to add here, and a release waits for that.
fn set_up_users(name: Str) -> Customer {
  (user, signed_out, admin) = (joined(name), joined("old-{name}"), signed_in("admin"))
  expect signed_out.post("/_calls/sign_out", "").status() == 204
  ((clerk, _), (leaver, leaver_id)) =
    (invited("clerk-{name}", :volunteer), invited("left-{name}", :volunteer))
  keeper = set_up_walks(name, user, admin)
  Customer {
    people: [user],
    staff: [copy admin, copy clerk, copy keeper],  // They may see some of every user's data.
    staff_only: [only_for_volunteers, "/_calls/vouching/answer"],
    refused: [
      (signed_out, "/_calls/account/me"),
      (clerk, only_for_admins),
      (keeper, only_for_volunteers),
    ],
    leavers: [(leaver, admin.new_call(Server.people.set_disabled(leaver_id, true)))],
  }
}

// Gives a walker a credential at each stage, and returns the keeper who has vouched for one. They
// get towns of their own, since the test may have changed the first walker's paths by now.
fn set_up_walks(name: Str, walker: TestClient, admin: TestClient) -> TestClient {
  (east, west): (Str, Str) = if name == access_test.names[0] {
    ("Irún", "Deba")
  } else {
    ("Tui", "Mos")
  }

  ends = [east, west].map(town => {
    admin.send(Server.atlas.add_town(Town { name: town, latitude: 42.8, longitude: -7.5 }))
  })

  admin.send(Server.atlas.add_path(ends[0], ends[1], 44, ""))
  remeasured = Edit.of(Path { length: 44 }, Path { length: 45 })
  _ = admin.send(Server.atlas.change_path((ends[0], ends[1]), remeasured))
  midway = admin.send(Server.atlas.add_town(Town { name: "Near {east}" }))
  admin.send(Server.atlas.add_path(ends[0], midway, 20, ""))
  entry = atlas.Entry { from: midway, to: ends[1], was: none, path: Path { length: 26 } }
  shown = admin.send(Server.atlas.loop_made_by(entry)) else panic("46 is close to 45")
  unplaced = Edit.of(Town { name: east, latitude: 42.8, longitude: -7.5 }, Town { name: east })
  _ = admin.send(Server.atlas.change_town(ends[0], unplaced))
  _ = admin.send(Server.atlas.add_town(Town { name: "Old {west}" }))
  draft = draft_walk(walker, "{east} 3, {west} 4", title: "Draft of {name}")
  fast = sent_walk(walker, "{east} 1, {west} 2", title: "Fast walk of {name}")
  _ = sent_walk(walker, "{east} 20, {west} 22", title: "Slow walk of {name}")
  certified = sent_walk(walker, "{east} 10, {west} 12", title: "Certified walk of {name}")
  (keeper, _) = keeper_in(admin, "keeper-{name}", east)
  keeper.send(Server.vouching.answer(first_question(keeper), :vouched, "I remember {name}."))

  // These only work once, so they come last, and the test has the walker and the keeper try first.
  rule_on(admin, fast, 2, :counted, reason: "{name} is a runner.")
  certify(admin, certified)
  merge_towns(admin, "Old {west}", west)
  admin.send(Server.atlas.settle_loop(entry, shown, :separate_routes))
  removed = copy sheet_for(walker, draft).stamps[0]
  walker.send(Server.stamps.mark(draft, removed.id, true))
  _ = walker.send(Server.stamps.remove(draft, removed.id))
  walker.send(Server.stamps.put_back(draft, removed))
  keeper
}
