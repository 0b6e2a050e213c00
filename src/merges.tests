// Merging a town that was entered twice.
import calls { Edit }
import random
import tasks
import test_tabs { BrowserTab, css }
import server/scenarios { TestClient, wait }
import ../share/geography { Length, Town }
import ../share/testimony { Reply }
import ./atlas { ListedPath }
import ./state { Answer, Post }
import ./helpers/accounts { invited, joined, keeper_in }
import ./helpers/maps {
  add_path, add_towns, change_path, ends_of, merge_towns, path_between, play_with_finisterre,
  previewed, remove_path, rename_town, settle_loop, town_id,
}
import ./helpers/samples { may }

with scenarios

// ## Towns and paths

test "a duplicate leaves the list, and each of its paths moves or goes" {
  play_with_finisterre(admin => {
    add_path(admin, "Finisterre", "Fisterra", 3)
    change_path(admin, "Finisterre", "Lires", Path { length: 13.5, way: "Costa" })
    (duplicate, kept) = (town_id(admin, "Finisterre"), town_id(admin, "Fisterra"))
    var expected = admin.send(Server.atlas.whole())
    merge_towns(admin)

    known = admin.send(Server.atlas.whole())
    _ = expected.towns.swap_remove(duplicate)
    expect known.towns == expected.towns and known.duplicates[duplicate].kept == kept
    moved = ListedPath {
      ends: ends_of(admin, "Fisterra", "Lires"),
      path: Path { length: 13.5, way: "Costa" },
    }

    others = expected.paths.filter(it => it.ends.0 != duplicate and it.ends.1 != duplicate)
    expect known.paths == (others + [moved]).sorted_by(it => it.ends)
    expect path_between(admin, "Corcubión", "Fisterra")?.length == 10.9
  })
}

test "only the kept town can take a duplicate's name" {
  play_with_finisterre(admin => {
    merge_towns(admin)
    refusal = "Finisterre has been merged into Fisterra."
    expect add_towns(admin, ["finisterre"]) fails e and e.message == refusal
    expect rename_town(admin, "Lires", "Finisterre") fails e and e.message == refusal
    rename_town(admin, "Fisterra", "Finisterre")
    expect add_towns(admin, ["finisterre"]) fails e and e.message == "Finisterre is already listed."
  })
}

test "a merge is refused if a moved path would make a close loop" {
  play_with_finisterre(admin => {
    add_path(admin, "Lires", "Muxía", 14.5)
    known = admin.send(Server.atlas.whole())
    expect merge_towns(admin) fails e
      and e.message.starts_with("The path to Lires would make two ways from Fisterra to Muxía")
    expect admin.send(Server.atlas.whole()) == known
    remove_path(admin, "Fisterra", "Muxía")
    merge_towns(admin)
  })
}

test "two moved paths that make a close loop together are refused too" {
  play_with_finisterre(admin => {
    add_towns(admin, ["Duio"])
    add_path(admin, "Finisterre", "Duio", 4)
    settle_loop(admin, "Duio", "Lires", 9.5, :separate_routes)
    expect merge_towns(admin) fails e and e.code == "close_loop"
  })
}

test "neither a walker nor a keeper can merge, and no town is merged into itself" {
  play_with_finisterre(admin => {
    (known, seen) = (admin.send(Server.atlas.whole()), previewed(admin, "Finisterre", "Fisterra"))
    for outsider in [joined("ana"), keeper_in(admin, "kike", "Finisterre").0] {
      expect outsider.send(Server.merges.merge(seen)) fails e and e.kind is :forbidden
    }

    itself = Seen.of(Merge { duplicate: seen.value.kept, kept: seen.value.kept })
    expect admin.send(Server.merges.merge(itself)) fails e
      and e.message == "Choose two different towns."
    expect admin.send(Server.atlas.whole()) == known
  })
}

test "a merge is refused if either town, or one of their paths, has changed since it was shown" {
  play_with_finisterre(admin => {
    seen = previewed(admin, "Finisterre", "Fisterra")
    match each(0..6) {
      0 => change_path(admin, "Finisterre", "Lires", Path { length: 14 })
      1 => change_path(admin, "Fisterra", "Muxía", Path { length: 27.8, way: "Costa" })
      2 => add_path(admin, "Fisterra", "Lires", 12)
      3 => remove_path(admin, "Corcubión", "Finisterre")
      4 => rename_town(admin, "Finisterre", "Cape Finisterre")
      else => {
        unplaced = Edit.of(seen.value.kept.town, Town { name: "Fisterra" })
        _ = admin.send(Server.atlas.change_town(seen.value.kept.id, unplaced))
      }
    }

    known = admin.send(Server.atlas.whole())
    expect admin.send(Server.merges.merge(seen)) fails e and e.code == "changed_elsewhere"
    expect admin.send(Server.atlas.whole()) == known
  })
}

test "a page that was opened before a merge can't change the duplicate, or merge with it" {
  play_with_finisterre(admin => {
    (seen, backwards) =
      (previewed(admin, "Finisterre", "Fisterra"), previewed(admin, "Fisterra", "Finisterre"))
    (Side { id, town, .. }, muxia) = (seen.value.duplicate, town_id(admin, "Muxía"))
    moved = ListedPath { ends: ends_of(admin, "Finisterre", "Lires"), path: Path { length: 13.5 } }
    change_path(admin, "Sarria", "Portomarín", Path { length: 23 })  // This stops nothing.
    admin.send(Server.merges.merge(seen))

    known = admin.send(Server.atlas.whole())
    for reply in [
      admin.post_call(Server.atlas.add_path(muxia, id, 5, "")),
      admin.post_call(Server.atlas.add_path(id, muxia, 5, "")),
      admin.post_call(Server.atlas.remove_path(Seen.of(moved))),
      admin.post_call(Server.atlas.change_town(id, Edit.of(town, Town { name: "Duio" }))),
      admin.post_call(Server.merges.merge(backwards)),
      admin.post_call(Server.merges.merge(seen)),
    ] {
      expect reply.status() == 400 and reply.contains("Finisterre has been merged into Fisterra.")
    }

    expect admin.send(Server.atlas.whole()) == known
  })
}

test "of two opposite merges and a new path, made at once, just one is saved" {
  play_with_finisterre(admin => {
    (vera, _) = invited("vera", :volunteer)
    (there, back) =
      (previewed(admin, "Finisterre", "Fisterra"), previewed(vera, "Fisterra", "Finisterre"))
    adding = Server.atlas.add_path(there.value.duplicate.id, there.value.kept.id, 3, "")
    simulate(only: [], () => {
      were_saved = tasks.map_index(3, i => {
        reply = match i {
          0 => admin.post_call(Server.merges.merge(there))
          1 => vera.post_call(Server.merges.merge(back))
          else => admin.post_call(adding)
        }

        reply.status() == 200
      })

      known = admin.send(Server.atlas.whole())
      expect were_saved.count(it => it) == 1 and known.duplicates.is_empty() == were_saved[2]
      expect known.paths.all(it => known.towns.has(it.ends.0) and known.towns.has(it.ends.1))
    })
  })
}

test "a merge is made whole and once, even if the server crashes or its disk fails" {
  play_with_finisterre(admin => {
    merging = Server.merges.merge(previewed(admin, "Finisterre", "Fisterra"))
    same_call = admin.with_header("idempotency-key", "k1")
    _ = simulate(() => same_call.post_call(merging))
    same_call.send(merging)
    expect admin.send(Server.atlas.whole()).duplicates.size == 1
    expect path_between(admin, "Fisterra", "Lires")?.length == 13.5
  })
}

// ## Any merges

// Each of five towns may have any path, keeper or answer. A path is over twice as long as all the
// shorter ones, so no loop is close.
fn drawn_state(edit rng: random.Rng) -> State {
  var db = State {}, tenths = 1
  for town in 1..=5 {
    _ = db.add_town(Town { name: "{town}" })
    for keeper in ["kike", "flor"] {
      if rng.below(2) == 0 {
        db.keepers.put((keeper, town), Post { hostel: "Casa {town}" })
      }

      for day in 1..=2 {
        reply = Reply.all.get(rng.below(3)) else continue
        db.answers.put(("ana", town, may(day), keeper), Answer {
          hostel: "Casa",
          reply,
          note: "{town}",
        })
      }
    }
  }

  for _ in 0..7 {
    (from, to) = (1 + rng.below(5), 1 + rng.below(5))
    if from != to {
      db.paths.put(stretch(from, to), Path { length: Length.units(tenths) })
    }

    tenths *= 3
  }

  db
}

// The model lets each town stand for a list of the first ones, with the kept ones first. It has
// whatever the first of those had, or the first "no record".
test "any run of merges agrees with a plain model" (seed: u32) {
  var rng = random.new(seed)
  first = drawn_state(edit rng)
  var db = copy first, groups = List.filled_by(5, i => List<Int>() + [i + 1])
  while groups.size > 1 {
    was = copy db
    duplicate = groups.remove(rng.below(groups.size))
    at = rng.below(groups.size)
    groups[at].extend(duplicate)
    carry_out(edit db, Seen.of(merge_of(db, duplicate[0], groups[at][0])))

    var paths = Map<Stretch, Path>(), posts = Map<(Text, TownId), Post>()
    for group in groups {
      town = group[0]
      expect group.all(it => db.kept_town(it) == town)
      for keeper in ["kike", "flor"] {
        if group.filter_map(it => first.keepers.get((keeper, it))).first() is some(post) {
          posts[(keeper, town)] = post
        }

        for day in 1..=2 {
          given = group.filter_map(it => first.answers.get(("ana", it, may(day), keeper)))
          prevailing = if given.any(it => it.reply is :no_record) {
            given.first_where(it => it.reply is :no_record)
          } else {
            given.first()
          }

          expect db.answers.get(("ana", town, may(day), keeper)) == prevailing
        }
      }

      for other in groups.filter(it => it[0] > town) {
        between = group.flat_map(from => other.filter_map(to => was.paths.get(stretch(from, to))))
        if between.first() is some(path) { paths[(town, other[0])] = path }
      }
    }

    expect db.paths.all().to_map() == paths and db.keepers.all().to_map() == posts
    expect db.towns.all().to_map() == first.towns.all().to_map()
  }
}

// ## On the page

fn begin_merge(admin: TestClient, duplicate: Str, kept: Str) -> BrowserTab {
  tab = admin.open_tab("/paths?list=towns")
  tab.type("Search", duplicate)
  tab.click("Merge {duplicate}")
  tab.type("Town to keep", kept)
  tab.click("Next")
  tab
}

fn fates(tab: BrowserTab) -> List<Text> { tab.texts(css(".fates :is(span, small, strong)")) }

test "a volunteer sees which paths will move or go, and then merges" with test_tabs {
  play_with_finisterre(admin => {
    add_path(admin, "Finisterre", "Fisterra", 3)
    tab = begin_merge(admin, "Finisterre", "Fisterra")
    expect tab.is_visible("Merge Finisterre into Fisterra?")
      and tab.is_visible("This can't be undone.")
    expect fates(tab) == [
      "The path to Corcubión will go",
      "Fisterra already has one, of 10.9 km.",
      "11.5 km",
      "The path to Fisterra will go",
      "It joins the two towns.",
      "3.0 km",
      "The path to Lires will move",
      "It will start from Fisterra.",
      "13.5 km",
    ]

    expect tab.is_focused("Cancel") and admin.send(Server.atlas.whole()).duplicates.is_empty()
    tab.click("Merge")
    expect tab.count(css("dialog[open]")) == 0 and not tab.is_visible("Merge Finisterre")
    expect path_between(admin, "Fisterra", "Lires")?.length == 13.5
    tab.type("Search", "sterr")
    expect tab.texts(css(".towns tbody td")) == ["Fisterra", "42.907, -9.263", ""]
  })
}

test "a volunteer whose merge is out of date is shown it afresh" with test_tabs {
  play_with_finisterre(admin => {
    tab = begin_merge(admin, "Finisterre", "Fisterra")
    change_path(admin, "Finisterre", "Lires", Path { length: 14 })
    wait(each(0s, 15s))
    tab.click("Merge")
    expect tab.screen().contains("nothing was merged") and fates(tab).last() == "14.0 km"
    expect admin.send(Server.atlas.whole()).duplicates.is_empty()
    tab.click("Merge")
    expect path_between(admin, "Fisterra", "Lires")?.length == 14
  })
}

test "the page says why a merge is refused, and offers a walker none" with test_tabs {
  play_with_finisterre(admin => {
    expect begin_merge(admin, "Fisterra", "Fisterra").is_visible("Choose two different towns.")
    add_path(admin, "Lires", "Muxía", 14.5)
    tab = begin_merge(admin, "Finisterre", "Fisterra")
    tab.click("Merge")
    expect tab.screen().contains("The path to Lires would make two ways from Fisterra to Muxía")
    expect joined("ana").open_tab("/paths?list=towns").count(css(".towns tbody button")) == 0
  })
}

test "a town with no paths can be merged, or the merge called off" with test_tabs {
  play_with_finisterre(admin => {
    add_towns(admin, ["Fisterre"])
    tab = begin_merge(admin, "Fisterre", "Fisterra")
    expect tab.is_visible("Fisterre has no paths to move.")
    button: Str = each("Merge", "Cancel")
    tab.click(button)
    expect tab.is_visible("Merge Fisterre") == (button == "Cancel")
  })
}
