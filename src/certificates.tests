import calls { Edit }
import tasks
import test_tabs { css }
import server/scenarios { becomes_true, kill, start, wait }
import ../share/geography { Path }
import ./atlas
import ./desk
import ./people
import ./stamps
import ./vouching
import ./helpers/accounts { invited, joined, keeper_in, tab_in }
import ./helpers/decisions { basis, certify, first_question, rule_on }
import ./helpers/maps { change_path, play_on_the_camino, rename_town, town_id }
import ./helpers/pages { figures }
import ./helpers/samples { may }
import ./helpers/walks { hasty, sent_walk, sheet_for, steady, version }

with scenarios

test "a volunteer rules on the fast day and grants a certificate, which the walker opens"
    with test_tabs {
  play_on_the_camino(_ => {
    (ana, (vera, _)) = (joined("ana"), invited("vera", :volunteer))
    id = sent_walk(ana, hasty)
    (home, desk) = (ana.open_tab("/walks/{id}"), vera.open_tab("/desk/{id}"))
    expect desk.is_visible("Rule on 1 doubtful day first.") and desk.is_disabled("Grant 61.4 km")
    desk.click("Count May 2")
    desk.click("Grant 61.4 km")
    desk.click("Grant it")
    desk.click("Open the certificate")
    expect desk.texts(css(".parchment .distance")) == ["61.4 km"]
    desk.set_printing(true)
    expect not desk.is_visible("Print") and not desk.is_visible("Sign out")

    expect becomes_true(15s, () => home.is_visible("Open the certificate"))
    expect not home.is_visible("Add stamp") and home.count(css(".ink button")) == 0
    home.click("Open the certificate")
    expect home.texts(css(".walker, .distance, .extent, .parchment footer p")) == [
      "ana",
      "61.4 km",
      "setting out from Sarria on May 1, 2026, and reaching Melide on May 3, 2026.",
      "No. 00001",
      "Granted by vera on March 1, 2027",
    ]
  })
}

test "no date on a certificate is split across lines, at any width or on paper" with test_tabs {
  play_on_the_camino(admin => {
    // February's long name is likelier than May's to reach the end of a line.
    id = sent_walk(
      joined("ana"),
      "Sarria 2027-02-01, Portomarín 2027-02-02, Palas de Rei 2027-02-03",
    )
    certify(admin, id)
    tab = admin.open_tab("/desk/{id}/certificate")
    tab.set_printing(each(false, true))
    expect tab.texts(css("time")) == ["February 1, 2027", "February 3, 2027", "March 1, 2027"]
    for width in 280..=760 by 40 {
      tab.resize(width, 800)

      // A line is under 30 pixels high.
      expect tab.bounding_boxes(css("time")).map(box => box.height < 30.0) == [true, true, true]
    }
  })
}

test "a fast day needs a ruling, even when keepers vouch for both of its ends" {
  play_on_the_camino(admin => {
    id = sent_walk(joined("ana"), hasty)
    for (name, town) in [("kike", "Sarria"), ("pia", "Palas de Rei")] {
      (keeper, _) = keeper_in(admin, name, town)
      keeper.send(Server.vouching.answer(first_question(keeper), :vouched, ""))
    }

    expect certify(admin, id) fails e and e.message == "Rule on 1 doubtful day first."
  })
}

test "a volunteer is warned if a keeper disputes a day that was already counted" with test_tabs {
  play_on_the_camino(admin => {
    (kike, _) = keeper_in(admin, "kike", "Sarria")
    id = sent_walk(joined("ana"), hasty)
    rule_on(admin, id, 2, :counted, reason: "")
    expect admin.open_tab("/desk/{id}").is_visible("Keepers have yet to answer about 1 stay.")
    stale = basis(admin, id)
    kike.send(Server.vouching.answer(first_question(kike), :no_record, ""))
    expect admin.send(Server.certificates.grant(stale)) fails e and e.code == "changed_elsewhere"
    expect admin.open_tab("/desk/{id}").is_visible("Keepers have no record of 1 stay.")
  })
}

test "nothing about a certified walk can be changed" {
  play_on_the_camino(admin => {
    ana = joined("ana")
    id = sent_walk(ana, steady)
    certify(admin, id)
    refusal = "This walk has its certificate, so it can't be changed."
    expect ana.send(Server.stamps.remove(id, 1)) fails e and e.message == refusal
    for call in [
      Server.stamps.add(id, 1, may(9), ""),
      Server.stamps.mark(id, 2, true),
      Server.stamps.put_back(id, sheet_for(ana, id).stamps[0]),
      Server.stamps.move(id, 1, none),
      Server.credentials.delete(version(ana, id)),
      Server.credentials.send(version(ana, id)),
    ] {
      expect ana.send(call) fails e and e.message == refusal
    }

    expect ana.send(Server.credentials.take_back(id)) fails e and e.message.contains("no longer")
    expect admin.send(Server.desk.send_back(version(ana, id), "Hm.")) fails e
      and e.kind is :forbidden
    expect certify(admin, id) fails e and e.message == "This walk has been certified."
  })
}

test "a certificate outlasts changed paths, new names and a restart" with test_tabs {
  play_on_the_camino(admin => {
    ana = joined("ana")
    id = sent_walk(ana, steady)
    certify(admin, id)
    change_path(admin, "Sarria", "Portomarín", Path { length: 50 })
    sarria = town_id(admin, "Sarria")
    rename_town(admin, "Sarria", "Sárria")
    for listed in admin.send(Server.atlas.whole()).paths.filter(it => it.ends.0 == sarria) {
      admin.send(Server.atlas.remove_path(Seen.of(listed)))
    }

    kill()
    start([])
    tab = ana.open_tab("/walks/{id}")
    expect figures(tab) == ["47.0 km", "3", "3", "0"] and tab.count(css("line.credited")) == 2
    expect sheet_for(ana, id).certificate?.extent.from == "Sarria"
    expect tab.texts(css("hgroup p")) == ["Sarria to Palas de Rei · May 1, 2026 – May 3, 2026"]
  })
}

test "a distance that the volunteer didn't see isn't granted" {
  play_on_the_camino(admin => {
    id = sent_walk(joined("ana"), steady)
    stale = basis(admin, id)
    change_path(admin, "Sarria", "Portomarín", Path { length: 30 })
    expect admin.send(Server.certificates.grant(stale)) fails e and e.code == "changed_elsewhere"
  })
}

test "a town that the volunteer didn't see isn't put on a certificate" {
  play_on_the_camino(admin => {
    id = sent_walk(joined("ana"), steady)
    stale = basis(admin, id)
    rename_town(admin, "Sarria", "Barbadelo")
    expect admin.send(Server.certificates.grant(stale)) fails e and e.code == "changed_elsewhere"
  })
}

test "a name that the volunteer didn't see isn't put on a certificate" {
  play_on_the_camino(admin => {
    ((ana, ana_id), (vera, _)) = (invited("ana"), invited("vera", :volunteer))
    id = sent_walk(ana, steady)
    stale = basis(vera, id)
    _ = admin.send(Server.people.rename(ana_id, Edit.of("ana", "Someone Else")))
    expect vera.send(Server.certificates.grant(stale)) fails e and e.code == "changed_elsewhere"
    expect sheet_for(ana, id).certificate is none

    certify(vera, id)
    expect sheet_for(ana, id).certificate?.walker == "Someone Else"
  })
}

test "a walker who's renamed while the volunteer is confirming has to be confirmed again"
    with test_tabs {
  play_on_the_camino(admin => {
    ((ana, ana_id), (vera, _)) = (invited("ana"), invited("vera", :volunteer))
    id = sent_walk(ana, steady)
    desk = vera.open_tab("/desk/{id}")
    desk.click("Grant 47.0 km")
    expect desk.is_visible("Certify that ana walked 47.0 km?")
    _ = admin.send(Server.people.rename(ana_id, Edit.of("ana", "Someone Else")))
    wait(each(0s, 15s))  // The screen behind the question may have caught up, or not.
    desk.click("Grant it")
    expect sheet_for(ana, id).certificate is none

    desk.click("Grant 47.0 km")
    expect desk.is_visible("Certify that Someone Else walked 47.0 km?")
    desk.click("Grant it")
    expect sheet_for(ana, id).certificate?.walker == "Someone Else"
  })
}

test "there's no certificate for no distance, or for one's own walk" {
  play_on_the_camino(admin => {
    ana = joined("ana")
    id = sent_walk(ana, "Sarria 1, Palas de Rei 2")
    rule_on(admin, id, 2, :left_out, reason: "By bus.")
    expect certify(admin, id) fails e and e.message == "None of this walk can be credited."
    expect ana.send(Server.certificates.grant(basis(admin, id))) fails e and e.kind is :forbidden
    expect certify(admin, sent_walk(admin, steady)) fails e and e.message.contains("your own walk")
  })
}

test "nobody gets two certificates for the same day" {
  play_on_the_camino(admin => {
    ana = joined("ana")
    (first, twin) = (sent_walk(ana, steady), sent_walk(ana, steady))
    certify(admin, first)
    expect certify(admin, twin) fails e and e.message.contains("Certificate no. 1")
    expect sent_walk(ana, "Palas de Rei 3, Melide 4") fails e
      and e.message.contains("Certificate no. 1")

    certify(admin, sent_walk(joined("bo"), steady))
    onward = sent_walk(ana, "Palas de Rei 4, Melide 4")
    certify(admin, onward)
    expect sheet_for(ana, onward).certificate?.number == 3
  })
}

test "of two volunteers granting and a walker taking it back at once, exactly one succeeds" {
  play_on_the_camino(admin => {
    (ana, (vera, _)) = (joined("ana"), invited("vera", :volunteer))
    id = sent_walk(ana, steady)
    granting = Server.certificates.grant(basis(admin, id))
    simulate(only: [], () => {
      replies = tasks.map_index(3, i => match i {
        0 => admin.post_call(granting)
        1 => vera.post_call(granting)
        else => ana.post_call(Server.credentials.take_back(id))
      })

      expect replies.count(reply => reply.status() == 200) == 1
      expect (sheet_for(ana, id).certificate is none) == (replies[2].status() == 200)
    })
  })
}

test "grants that are made at once get different numbers, and don't certify a day twice" {
  play_on_the_camino(admin => {
    (ana, bo) = (joined("ana"), joined("bo"))
    ids = [sent_walk(ana, steady), sent_walk(ana, steady), sent_walk(bo, steady)]
    grants = ids.map(id => Server.certificates.grant(basis(admin, id)))
    simulate(only: [], () => {
      statuses = tasks.map_index(3, i => admin.post_call(grants[i]).status())
      numbers = ids.map(id => admin.send(Server.desk.review(id)).sheet.certificate?.number)
      expect statuses[..2].sorted() == [200, 400] and statuses[2] == 200
      expect numbers.map(number => number is not none) == statuses.map(status => status == 200)
      expect numbers.filter_map(number => number).sorted() == [1, 2]
    })
  })
}

test "a grant that races a renaming is in the name that was seen, or is refused" {
  play_on_the_camino(admin => {
    ((ana, ana_id), (vera, _)) = (invited("ana"), invited("vera", :volunteer))
    id = sent_walk(ana, steady)
    granting = Server.certificates.grant(basis(vera, id))
    renaming = Server.people.rename(ana_id, Edit.of("ana", "Someone Else"))
    simulate(only: [], () => {
      replies = tasks.map_index(2, i => if i == 0 {
        vera.post_call(granting)
      } else {
        admin.post_call(renaming)
      })

      expect replies[1].status() == 200
      if sheet_for(ana, id).certificate is some(certificate) {
        expect replies[0].status() == 200 and certificate.walker == "ana"
      } else {
        expect replies[0].contains("changed_elsewhere")
      }
    })
  })
}

test "a grant that races its walker's disabling comes first, or is refused" {
  play_on_the_camino(admin => {
    ((di, di_id), (vera, _)) = (invited("di"), invited("vera", :volunteer))
    id = sent_walk(di, steady)
    granting = Server.certificates.grant(basis(vera, id))
    simulate(only: [], () => {
      was_granted = tasks.map_index(2, i => if i == 0 {
        reply = vera.post_call(granting)
        expect reply.status() == 200 or reply.contains("has been disabled")
        reply.status() == 200
      } else {
        admin.send(Server.people.set_disabled(di_id, true))
        admin.send(Server.desk.review(id)).sheet.certificate is not none
      })

      expect was_granted[0] == was_granted[1]
    })
  })
}

test "a certificate is granted once, even if the server crashes or its disk fails" {
  play_on_the_camino(admin => {
    ana = joined("ana")
    id = sent_walk(ana, steady)
    (same_call, granting) =
      (admin.with_header("idempotency-key", "k1"), Server.certificates.grant(basis(admin, id)))
    _ = simulate(() => same_call.post_call(granting))
    same_call.send(granting)
    expect sheet_for(ana, id).certificate?.number == 1
  })
}

// A scene begins at 10:00 on March 1 in Spain, which is still February in Honolulu.
test "a certificate has the same dates wherever it's read" with test_tabs {
  play_on_the_camino(admin => {
    id = sent_walk(joined("ana"), steady)
    (delay, date) = each((0h, "March 1"), (14h, "March 2"))
    wait(delay)
    certify(admin, id)
    tab = tab_in(each("Pacific/Honolulu", "UTC", "Asia/Seoul"), "ana", "/walks/{id}/certificate")
    expect tab.texts(css(".extent, .parchment footer p")) == [
      "setting out from Sarria on May 1, 2026, and reaching Palas de Rei on May 3, 2026.",
      "No. 00001",
      "Granted by Admin on {date}, 2027",
    ]
  })
}
