// What a merge does to walks.
import calls { Edit }
import test_tabs { css }
import server/scenarios { TestClient, kill, start }
import ../share/geography { Town }
import ./atlas
import ./certificates
import ./stamps
import ./helpers/accounts { joined }
import ./helpers/decisions { basis, certify, granted, rule_on }
import ./helpers/maps { add_towns, merge_towns, play_with_finisterre, town_id }
import ./helpers/pages { figures }
import ./helpers/samples { extent, may }
import ./helpers/walks {
  breaks, distances, draft_walk, send_to_desk, sent_walk, sheet_for, stamp_id,
}

with scenarios

// Writes out a walk's stamps as `draft_walk` reads them.
fn shown_stamps(walker: TestClient, id: Str) -> Text {
  known = walker.send(Server.atlas.whole())
  written = sheet_for(walker, id).stamps.map(stamp => {
    town = known.towns.get(stamp.town) else known.duplicates[stamp.town].town
    "{town.name}{if stamp.is_by_ride { "*" } else { "" }} {stamp.date.day}"
  })

  written.join(", ")
}

test "a walk from the duplicate to the kept town becomes a rest" {
  play_with_finisterre(admin => {
    ana = joined("ana")
    id = draft_walk(ana, "Corcubión 1, Finisterre 2, Fisterra 3, Muxía 4")
    expect distances(ana, id) == "50.2: 0.0 11.5 22.4 27.8"
    merge_towns(admin)
    expect shown_stamps(ana, id) == "Corcubión 1, Fisterra 2, Fisterra 3, Muxía 4"
    expect distances(ana, id) == "38.7: 0.0 10.9 0.0 27.8"
  })
}

test "a ride from the duplicate to the kept town is no ride and no break, and keeps its mark" {
  play_with_finisterre(admin => {
    ana = joined("ana")
    id = draft_walk(ana, "Corcubión 1, Finisterre 2, Fisterra* 2, Muxía 3")
    expect distances(ana, id) == "39.3: 0.0 11.5 27.8"
    expect breaks(ana, id) == ["Finisterre to Fisterra"]
    merge_towns(admin)
    expect shown_stamps(ana, id) == "Corcubión 1, Fisterra 2, Fisterra* 2, Muxía 3"
    expect distances(ana, id) == "38.7: 0.0 10.9 27.8" and breaks(ana, id).is_empty()
    expect sheet_for(ana, id).walk.days.all(day => day.rides().is_empty())
  })
}

test "a waiting walk stays at the desk, and a grant from before the merge is refused" {
  play_with_finisterre(admin => {
    ana = joined("ana")
    id = sent_walk(ana, "Corcubión 1, Finisterre 2, Muxía 3")
    expect distances(ana, id) == "50.2: 0.0 11.5 50.2?"
    rule_on(admin, id, 3, :counted)
    stale = basis(admin, id)
    merge_towns(admin)
    expect sheet_for(ana, id).summary.stage is :at_desk
    expect distances(ana, id) == "38.7: 0.0 10.9 27.8"
    expect admin.send(Server.certificates.grant(stale)) fails e and e.code == "changed_elsewhere"
    expect granted(admin, id) == (38.7, extent("Corcubión", 1, "Muxía", 3))
    expect shown_stamps(ana, id) == "Corcubión 1, Fisterra 2, Muxía 3"
  })
}

test "a ruling on a day that the merge doesn't alter still holds" {
  play_with_finisterre(admin => {
    ana = joined("ana")
    id = sent_walk(ana, "Negreira 1, Corcubión 2, Finisterre 3")
    rule_on(admin, id, 2, :left_out)
    merge_towns(admin)
    expect granted(admin, id) == (10.9, extent("Corcubión", 2, "Fisterra", 3))
  })
}

test "a stamp follows its kept town into another, even across a restart" {
  play_with_finisterre(admin => {
    add_towns(admin, ["Fisterre"])
    ana = joined("ana")
    id = draft_walk(ana, "Corcubión 1, Fisterre 2")
    expect distances(ana, id) == "0.0: 0.0 0.0?"
    merge_towns(admin, "Fisterre", "Finisterre")
    expect distances(ana, id) == "11.5: 0.0 11.5"
    merge_towns(admin)
    if each(false, true) {
      kill()
      start([])
    }

    expect distances(ana, id) == "10.9: 0.0 10.9"
    expect sheet_for(ana, id).summary.extent == extent("Corcubión", 1, "Fisterra", 2)
    expect add_towns(admin, ["Fisterre"]) fails e
      and e.message == "Fisterre has been merged into Fisterra."
  })
}

test "a certified walk is just as it was after any merge" {
  play_with_finisterre(admin => {
    add_towns(admin, ["Fisterre"])
    ana = joined("ana")
    id = sent_walk(ana, "Fisterra 3, Corcubión 1, Fisterre 2, Muxía 4")
    merge_towns(admin, "Fisterre", "Finisterre")
    certify(admin, id)
    as_granted = sheet_for(ana, id)
    merge_towns(admin)
    expect sheet_for(ana, id) == as_granted and as_granted.certificate?.distance == 50.2
    expect shown_stamps(ana, id) == "Fisterra 3, Corcubión 1, Finisterre 2, Muxía 4"
  })
}

test "a page that was opened before the merge can still add a stamp, or undo a removal" {
  play_with_finisterre(admin => {
    ana = joined("ana")
    (id, duplicate) = (draft_walk(ana, "Corcubión 1, Finisterre 2"), town_id(ana, "Finisterre"))
    removed =
      ana.send(Server.stamps.remove(id, stamp_id(ana, id, "Finisterre"))) else panic("it was there")
    merge_towns(admin)
    ana.send(Server.stamps.put_back(id, removed))
    ana.send(Server.stamps.add(id, duplicate, may(3), ""))
    expect shown_stamps(ana, id) == "Corcubión 1, Fisterra 2, Fisterra 3"

    town = each(duplicate, town_id(ana, "Fisterra"))
    expect ana.send(Server.stamps.add(id, town, may(2), "")) fails e
      and e.message == "You've just entered that stamp."
  })
}

test "a walk that a merge has left in one town can't be sent or certified" {
  play_with_finisterre(admin => {
    (ana, stamps) = (joined("ana"), "Finisterre 1, Fisterra 2")
    (waiting, id) = (sent_walk(ana, stamps), draft_walk(ana, stamps))
    merge_towns(admin)
    expect send_to_desk(ana, id) fails e
      and e.message == "Add stamps from at least two towns first."
    expect certify(admin, waiting) fails e and e.message == "None of this walk can be credited."
  })
}

// ## On the page

test "typing a duplicate's name for a stamp offers the kept town, just once" with test_tabs {
  play_with_finisterre(admin => {
    add_towns(admin, ["Fisterre"])
    merge_towns(admin, "Fisterre", "Finisterre")
    merge_towns(admin)
    ana = joined("ana")
    id = draft_walk(ana, "Corcubión 1")
    tab = ana.open_tab("/walks/{id}")
    tab.type("Town", each("Finisterre", "fisterre", "sterr"))
    expect tab.texts(css("[role=option]")) == ["Fisterra"]
    tab.press("enter")
    tab.click("Add stamp")
    expect shown_stamps(ana, id) == "Corcubión 1, Fisterra 2" and figures(tab)[0] == "10.9 km"
  })
}

test "a duplicate leaves the maps, but for that of a walk that was certified there" with test_tabs {
  play_with_finisterre(admin => {
    placed = Town { name: "Finisterre", latitude: 42.88, longitude: -9.27 }
    placing = Edit.of(Town { name: "Finisterre" }, placed)
    _ = admin.send(Server.atlas.change_town(town_id(admin, "Finisterre"), placing))
    (ana, stamps) = (joined("ana"), "Corcubión 1, Finisterre 2")
    (certified, open) = (sent_walk(ana, stamps), draft_walk(ana, stamps))
    certify(admin, certified)
    merge_towns(admin)

    tab = ana.open_tab("/paths")
    expect tab.count(css(".map circle")) == 63
    for (id, town, towns_drawn) in [(open, "Fisterra", 63), (certified, "Finisterre", 64)] {
      tab.visit("/walks/{id}")
      expect tab.texts(css(".ink strong")) == ["Corcubión", town]
      expect tab.texts(css(".days h3")) == ["In Corcubión", "Corcubión → {town}"]
      expect tab.texts(css(".map text")).has(town) and tab.count(css(".map line.credited")) == 1
      expect tab.count(css(".map circle")) == towns_drawn
    }
  })
}
