import calls { Edit }
import random
import tasks
import test_tabs { BrowserTab, css }
import server/scenarios { TestClient, wait }
import server/store
import ../share/geography { Path }
import ./atlas { Choice }
import ./main { play }
import ./main_caminos
import ./helpers/accounts { invited, joined, signed_in }
import ./helpers/decisions { certify }
import ./helpers/maps {
  add_path, add_towns, change_path, loop_made_by, path_between, play_on_the_camino, remove_path,
  settle_loop, town_id,
}
import ./helpers/walks { draft_walk, send_to_desk, sheet_for }

with scenarios

// Ferreiros lies on the path from Sarria to Portomarín, and is only joined to Sarria so far.
fn play_with_ferreiros(scene: fn(TestClient)) {
  play_on_the_camino(admin => {
    add_towns(admin, ["Ferreiros"])
    add_path(admin, "Sarria", "Ferreiros", 13.1)
    scene(admin)
  })
}

test "the second half of a path that's already listed isn't saved unasked" {
  play_with_ferreiros(admin => {
    known = admin.send(Server.atlas.whole())
    expect add_path(admin, "Ferreiros", "Portomarín", 9.3) fails e and e.code == "close_loop"
    expect admin.send(Server.atlas.whole()) == known
  })
}

// P is 20 km from Q, and 10 km from R.
fn play_with_a_fork(scene: fn(TestClient)) {
  play_on_the_camino(admin => {
    add_towns(admin, ["P", "Q", "R"])
    add_path(admin, "P", "Q", 20)
    add_path(admin, "P", "R", 10)
    scene(admin)
  })
}

test "a loop is close if the rest is within a tenth of its longest path" {
  play_with_a_fork(admin => {
    expect add_path(admin, "R", "Q", 8) fails e and e.code == "close_loop"
    expect add_path(admin, "R", "Q", 12) fails e and e.code == "close_loop"
    length: Length = each(7.9, 12.1)
    add_path(admin, "R", "Q", length)
    expect change_path(admin, "R", "Q", Path { length: 12 }) fails e and e.code == "close_loop"
    expect path_between(admin, "R", "Q")?.length == length
  })
}

test "if two other routes are equally short, either one's loop is enough" {
  (near, far): (Int, Int) = each((2, 3), (3, 2))
  var paths: Paths = store.Table()
  paths.put((1, near), Path { length: 2 })
  paths.put((near, 4), Path { length: 20 })
  paths.put((1, far), Path { length: 11 })
  paths.put((far, 4), Path { length: 11 })
  expect close_loop(paths, (1, 4), 18)?.longest().stretch() == (near, 4)

  paths.put((1, near), Path { length: 20 })
  paths.put((near, 4), Path { length: 2 })
  expect close_loop(paths, (1, 4), 18)?.longest().stretch() == (1, near)
}

test "no path of the main Caminos makes a close loop" {
  var db = state.State {}
  main_caminos.add_to(edit db)
  for (ends, path) in db.paths.all().to_list() {
    expect close_loop(without(copy db.paths, ends), ends, path.length) is none
  }
}

// ## Answering

test "the same ground is credited once, separate routes each count, and a certificate stays" {
  play_with_ferreiros(admin => {
    (ana, bo) = (joined("ana"), joined("bo"))
    granted = draft_walk(ana, "Sarria 1, Portomarín 2")
    send_to_desk(ana, granted)
    certify(admin, granted)
    as_granted = sheet_for(ana, granted)

    (choice, earned): (Choice, Length) = each((:same_ground, 22.4), (:separate_routes, 44.6))
    settle_loop(admin, "Ferreiros", "Portomarín", 9.3, choice)
    expect path_between(admin, "Sarria", "Ferreiros")?.length == 13.1
    expect path_between(admin, "Ferreiros", "Portomarín")?.length == 9.3
    expect (path_between(admin, "Sarria", "Portomarín") is none) == (choice is :same_ground)
    id = draft_walk(bo, "Sarria 1, Portomarín 2, Ferreiros 3, Sarria 4")
    expect sheet_for(bo, id).summary.distance == earned
    expect sheet_for(ana, granted) == as_granted and as_granted.certificate?.distance == 22.2
  })
}

test "a new path that's the longest, or as long as any, isn't added to the same ground" {
  play_with_a_fork(admin => {
    change_path(admin, "P", "R", Path { length: 1 })
    known = admin.send(Server.atlas.whole())
    settle_loop(admin, "Palas de Rei", "Arzúa", 28.5, :same_ground)
    settle_loop(admin, "R", "Q", 20, :same_ground)
    expect admin.send(Server.atlas.whole()) == known
  })
}

test "a saved loop is left alone until a length in it changes" {
  play_with_a_fork(admin => {
    settle_loop(admin, "R", "Q", 12, :separate_routes)
    change_path(admin, "R", "Q", Path { length: 12, way: "High road" })
    expect change_path(admin, "P", "Q", Path { length: 21 }) fails e and e.code == "close_loop"
    settle_loop(admin, "P", "Q", 21, :same_ground)
    expect path_between(admin, "P", "Q") is none
    expect path_between(admin, "R", "Q") == Path { length: 12, way: "High road" }
  })
}

type Meanwhile = remeasured | removed | shortcut | entered_too

test "a choice is refused if its loop, or its own path, has changed since it was shown" {
  play_on_the_camino(admin => {
    (entry, shown) = loop_made_by(admin, "Palas de Rei", "Arzúa", 28.5)
    match each(Meanwhile.remeasured, :removed, :shortcut, :entered_too) {
      :remeasured => change_path(admin, "Melide", "Arzúa", Path { length: 14.2 })
      :removed => remove_path(admin, "Melide", "Arzúa")
      :shortcut => {
        add_towns(admin, ["Boente"])
        add_path(admin, "Palas de Rei", "Boente", 14)
        add_path(admin, "Boente", "Arzúa", 14)
      }
      :entered_too => settle_loop(admin, "Palas de Rei", "Arzúa", 29, :separate_routes)
    }

    known = admin.send(Server.atlas.whole())
    for choice in Choice.all {
      expect admin.send(Server.atlas.settle_loop(entry, shown, choice)) fails e
        and e.message.contains("have changed since you were asked")
    }

    expect admin.send(Server.atlas.whole()) == known
  })
}

test "of two halves that are entered at once, just one is saved unasked" {
  play_on_the_camino(admin => {
    add_towns(admin, ["Ferreiros"])
    halves = ["Sarria", "Portomarín"].map(town => {
      Server.atlas.add_path(town_id(admin, town), town_id(admin, "Ferreiros"), 11.1, "")
    })

    simulate(only: [], () => {
      replies = tasks.map_index(2, i => admin.post_call(halves[i]))
      expect replies.count(reply => reply.status() == 200) == 1
      expect replies.count(reply => reply.contains("close_loop")) == 1
    })
  })
}

test "of two opposite choices that are made at once, just one is saved" {
  play_with_ferreiros(admin => {
    (entry, shown) = loop_made_by(admin, "Ferreiros", "Portomarín", 9.3)
    simulate(only: [], () => {
      statuses = tasks.map_index(2, i => {
        admin.post_call(Server.atlas.settle_loop(entry, shown, Choice.all[i])).status()
      })

      expect statuses.sorted() == [200, 400]
      expect (path_between(admin, "Sarria", "Portomarín") is none) == (statuses[0] == 200)
    })
  })
}

// ## On the page

fn enter(tab: BrowserTab, from: Str, to: Str, length: Str) {
  tab.click("Add a path")
  tab.type("From", from)
  tab.type("To", to)
  tab.type("Length in km", length)
  tab.type("Part of", "Francés")
  tab.click("Save")
}

fn routes(tab: BrowserTab) -> List<Text> { tab.texts(css(".routes li > *")) }

// Neither the form nor the question is left, and no typing is reported as lost.
fn is_clear(tab: BrowserTab) -> Bool {
  tab.count(css("dialog")) == 0 and not tab.screen().contains("You had typed")
}

test "a volunteer is shown both routes, cancels, and then enters it again and chooses"
    with test_tabs {
  play_with_ferreiros(admin => {
    (known, tab) = (admin.send(Server.atlas.whole()), admin.open_tab("/paths"))
    enter(tab, "Ferreiros", "Portomarín", "9.3")
    expect routes(tab)
      == ["Sarria → Portomarín", "22.2 km", "Sarria → Ferreiros → Portomarín", "22.4 km"]
    expect tab.texts(css(".outcome"))[0].contains("the direct path is removed")
    tab.click("Cancel")
    expect is_clear(tab) and admin.send(Server.atlas.whole()) == known

    enter(tab, "Ferreiros", "Portomarín", "9.3")
    choice = each("The same ground", "Separate ways")
    tab.click(choice)
    expect is_clear(tab)
    expect path_between(admin, "Ferreiros", "Portomarín") == Path { length: 9.3, way: "Francés" }
    expect (path_between(admin, "Sarria", "Portomarín") is none) == (choice == "The same ground")
  })
}

test "a question that's open while a colleague changes its loop can't be answered" with test_tabs {
  play_on_the_camino(admin => {
    tab = invited("vera", :volunteer).0.open_tab("/paths")
    enter(tab, "Palas de Rei", "Arzúa", "28.5")
    expect routes(tab)
      == ["Palas de Rei → Arzúa", "28.5 km", "Palas de Rei → Melide → Arzúa", "28.5 km"]
    expect tab.texts(css(".outcome"))[0].contains("your new path isn't added")

    change_path(admin, "Melide", "Arzúa", Path { length: 14.2 })
    known = admin.send(Server.atlas.whole())
    wait(each(0s, 15s))  // The screen behind the question may have caught up, or not.
    for choice in ["The same ground", "Separate ways"] {
      tab.click(choice)
      expect tab.texts(css(".form-error"))[0].contains("have changed since you were asked")
    }

    expect admin.send(Server.atlas.whole()) == known
  })
}

test "a changed length brings the question too, and other refusals stay in the form"
    with test_tabs {
  play(() => {
    admin = signed_in("admin")
    add_towns(admin, ["P", "Q", "R", "S"])
    add_path(admin, "P", "Q", 20)
    add_path(admin, "P", "S", 4)
    add_path(admin, "S", "R", 6)
    add_path(admin, "R", "Q", 12.1)
    tab = admin.open_tab("/paths")
    tab.click("Edit Q to R")
    tab.type("Length in km", "12")
    tab.type("Part of", "High road")
    tab.click("Save")
    expect routes(tab) == ["P → Q", "20.0 km", "P → S → R → Q", "22.0 km"]
    expect path_between(admin, "R", "Q") == Path { length: 12.1 }
    tab.click("Separate ways")
    expect path_between(admin, "R", "Q") == Path { length: 12, way: "High road" }
    expect is_clear(tab)

    tab.click("Edit P to Q")
    tab.type("Length in km", "21")
    tab.click("Save")
    expect tab.texts(css(".outcome"))[0].contains("the direct path is removed")
    tab.click("The same ground")
    expect is_clear(tab) and not tab.is_visible("Edit P to Q")

    enter(tab, "P", "S", "21")
    expect tab.texts(css(".form-error"))[0].contains("already joins") and routes(tab).is_empty()
  })
}

// ## Against a plain model, which tries every route round

// These often tie, and often come to just a tenth more or less than one another.
const lengths: [Length] = [10, 20, 8, 12, 2, 7.9, 12.1]

// The lengths of the paths, in tenths of a kilometer, by their two towns in order.
type ModelMap = Map<(Int, Int), Int>

// The lengths along each route to the goal that passes no town twice.
fn every_route(map: ModelMap, passed: [Int], goal: Int) -> List<List<Int>> {
  here = passed[passed.size - 1]
  if here == goal { return [[]] }
  var routes = List<List<Int>>()
  for next in 1..=5 {
    length = map.get((min(here, next), max(here, next))) else continue
    if passed.has(next) { continue }
    for rest in every_route(map, passed + [next], goal) { routes.push(rest + [length]) }
  }

  routes
}

fn should_ask(map: ModelMap, ends: (Int, Int), length: Int) -> Bool {
  var others = copy map
  if others.swap_remove(ends) == length { return false }
  routes = every_route(others, [ends.0], ends.1)
  least = routes.map(route => route.sum()).min()
  routes.any(route => {
    longest = max(length, route.max() else 0)
    rest = route.sum() + length - longest
    least == route.sum() and 9 * longest <= 10 * rest <= 11 * longest
  })
}

fn compare(entries: [(Int, Int, Length)]) {
  play(() => {
    admin = signed_in("admin")
    add_towns(admin, ["1", "2", "3", "4", "5"])
    var map: ModelMap = Map()
    for (from, to, length) in entries {
      if from == to { continue }
      ends = (min(from, to), max(from, to))
      was = admin.send(Server.atlas.whole()).paths.first_where(it => it.ends == ends)?.path
      reply = match was {
        none => admin.post_call(Server.atlas.add_path(from, to, length, ""))
        some(saved) =>
          admin.post_call(Server.atlas.change_path(ends, Edit.of(saved, Path { length })))
      }

      is_asked = should_ask(map, ends, length.units)
      expect reply.contains("close_loop") == is_asked
      if not is_asked { map[ends] = length.units }
      listed = admin.send(Server.atlas.whole()).paths
      expect Map.of(listed, it => (it.ends, it.path.length.units)) == map
    }
  })
}

test "a path is saved at once just if it makes no close loop" (seed: u32) {
  set_time_limit(2m)
  var rng = random.new(seed)
  compare(
    List.filled_by(40, _ => (1 + rng.below(5), 1 + rng.below(5), lengths[rng.below(lengths.size)]))
  )
}
