import test_tabs { css }
import server/scenarios { becomes_true, checkpoint, wait }
import ./account
import ./people
import ./stamps
import ./helpers/accounts { invited, joined, keeper_in }
import ./helpers/decisions { basis, case_for, certify, first_question, rule_on }
import ./helpers/maps { play_on_the_camino, town_id }
import ./helpers/pages { figures }
import ./helpers/samples { may }
import ./helpers/walks { draft_walk, hasty, send_to_desk, sent_walk, sheet_for, steady, version }
import ./vouching

with scenarios

test "a volunteer explains what's missing, and the walker sends it again" with test_tabs {
  play_on_the_camino(_ => {
    (ana, (vera, _)) = (joined("ana"), invited("vera", :volunteer))
    id = draft_walk(ana, steady)
    (home, desk) = (ana.open_tab("/walks/{id}"), vera.open_tab("/desk"))
    expect desk.is_visible("There are none here.")
    home.click("Send to the desk")
    expect home.is_visible("Waiting for a volunteer") and not home.is_visible("Add stamp")

    expect becomes_true(15s, () => desk.is_visible("ana"))
    desk.click("ana")
    desk.click("Send back")
    expect desk.is_visible("Tell the walker what's missing, in up to 1,000 characters.")
    desk.type("What's missing?", "Your last stamp.")
    desk.click("Send back")
    expect desk.is_visible("This walk is back with its walker.")

    expect becomes_true(15s, () => home.texts(css(".banner p")) == ["Your last stamp."])
    home.click("Send to the desk")
    home.click("Take it back")
    expect home.count(css(".history li")) == 4 and home.is_visible("Add stamp")
  })
}

test "the queue has what's waiting, oldest first, and no drafts" with test_tabs {
  play_on_the_camino(admin => {
    (ana, bo) = (joined("ana"), joined("bo"))
    (later, draft) = (draft_walk(ana, steady), draft_walk(ana, steady))
    _ = sent_walk(bo, hasty)
    wait(1h)
    send_to_desk(ana, later)

    tab = admin.open_tab("/desk")
    expect tab.texts(css("tbody td"))
        .chunks(6)
        .map(row => [row[0], row[1], row[3], row[5]].join(" | "))
        .list()
      == ["bo | Sarria to Melide | 1 | 61.4 km", "ana | Sarria to Palas de Rei | 0 | 47.0 km"]
    expect tab.texts(css(".waiting")) == ["2"]
    expect admin.open_tab("/").is_visible("2 credentials are waiting at the desk")
    expect admin.send(Server.desk.list(:draft)).is_empty()
    expect admin.send(Server.desk.review(draft)) fails e and e.kind is :not_found
    expect ana.send(Server.desk.review(later)) fails e and e.kind is :forbidden
  })
}

test "a volunteer can't send back their own walk, or one that has changed since they read it" {
  play_on_the_camino(admin => {
    own = sent_walk(admin, steady)
    expect admin.send(Server.desk.send_back(version(admin, own), "Hm.")) fails e
      and e.message.contains("your own walk")

    ana = joined("ana")
    id = sent_walk(ana, steady)
    stale = Server.desk.send_back(version(ana, id), "Hm.")
    ana.send(Server.credentials.take_back(id))
    expect admin.send(stale) fails e and e.message.contains("taken it back")
    send_to_desk(ana, id)
    expect admin.send(stale) fails e and e.code == "changed_elsewhere"
    expect sheet_for(ana, id).summary.stage is :at_desk
  })
}

test "each tab of the desk lists its own stage, and a walk that's sent back waits on no keeper"
    with test_tabs {
  play_on_the_camino(admin => {
    _ = keeper_in(admin, "kike", "Sarria")
    (ana, bo) = (joined("ana"), joined("bo"))
    admin.send(Server.desk.send_back(version(ana, sent_walk(ana, hasty)), "Hm."))
    certify(admin, sent_walk(bo, steady))
    tab = admin.open_tab("/desk")
    expect tab.is_visible("There are none here.")
    tab.click("Sent back")
    expect tab.texts(css("tbody a")) == ["ana"] and tab.texts(css("tbody td"))[4] == "0"
    tab.click("Certified")
    expect tab.texts(css("tbody a")) == ["bo"]
  })
}

test "the desk sees a walk that it sent back, with later changes, until its walker deletes it"
    with test_tabs {
  play_on_the_camino(admin => {
    ana = joined("ana")
    id = sent_walk(ana, "Sarria 1, Portomarín 2")
    admin.send(Server.desk.send_back(version(ana, id), "Where did you go next?"))
    tab = admin.open_tab("/desk")
    tab.click("Sent back")
    expect tab.texts(css("tbody a")) == ["ana"] and tab.texts(css("tbody td"))[5] == "22.2 km"

    ana.send(Server.stamps.add(id, town_id(ana, "Palas de Rei"), may(3), ""))
    tab.reload()
    expect tab.texts(css("tbody td"))[5] == "47.0 km"
    expect certify(admin, id) fails e and e.message == "This walk is back with its walker."

    ana.send(Server.credentials.delete(version(ana, id)))
    tab.reload()
    expect tab.is_visible("There are none here.")
    tab.visit("/desk/{id}")
    expect tab.is_visible("That walk isn't at the desk. Its walker may have taken it back.")
  })
}

// ## Doubtful days

test "a volunteer leaves a fast day out, and then counts it after all" with test_tabs {
  play_on_the_camino(admin => {
    ana = joined("ana")
    id = sent_walk(ana, hasty)
    tab = admin.open_tab("/desk/{id}")
    expect figures(tab) == ["61.4 km", "3", "3", "1"]
    tab.click("Leave out May 2")
    expect tab.is_visible("Tell the walker why this day is left out.")
    tab.type("Reason for May 2", "By bus.")
    tab.click("Leave out May 2")

    home = ana.open_tab("/walks/{id}")
    expect figures(home) == ["14.4 km", "3", "3", "0"] and home.count(css("line.uncredited")) == 2
    expect home.texts(css(".ruling")) == ["Left out by Admin “By bus.”"]
    expect not home.is_visible("Reconsider May 2")

    tab.click("Reconsider May 2")
    tab.click("Count May 2")
    expect figures(tab) == ["61.4 km", "3", "3", "0"] and tab.is_visible("Counted by Admin")
  })
}

test "a ruling is refused if a keeper or a colleague got in first" {
  play_on_the_camino(admin => {
    ((kike, _), (vera, _)) = (keeper_in(admin, "kike", "Sarria"), invited("vera", :volunteer))
    id = sent_walk(joined("ana"), hasty)
    unanswered = case_for(vera, id, 2)
    kike.send(Server.vouching.answer(first_question(kike), :no_record, ""))
    expect vera.send(Server.desk.rule(unanswered, :counted, "Fine.")) fails e
      and e.code == "changed_elsewhere"

    disputed = case_for(vera, id, 2)
    expect vera.send(Server.desk.rule(disputed, :counted, " ")) fails e
      and e.message.contains("say why")
    admin.send(Server.desk.rule(disputed, :left_out, "By bus."))
    expect vera.send(Server.desk.rule(disputed, :counted, "Fine.")) fails e
      and e.code == "changed_elsewhere"
    expect kike.send(Server.desk.rule(case_for(vera, id, 2), :counted, "Fine.")) fails e
      and e.kind is :forbidden
  })
}

test "a ruling doesn't carry over to a day that the walker has since made longer" {
  play_on_the_camino(admin => {
    ana = joined("ana")
    id = sent_walk(ana, hasty)
    rule_on(admin, id, 2, :counted, reason: "")
    ana.send(Server.credentials.take_back(id))
    ana.send(Server.stamps.add(id, town_id(ana, "Arzúa"), may(4), ""))
    expect sheet_for(ana, id).summary.open_days == 0
    ana.send(Server.stamps.add(id, town_id(ana, "Melide"), may(2), ""))
    expect sheet_for(ana, id).summary.open_days == 1
  })
}

test "a day that's in no doubt can't be left out" {
  play_on_the_camino(admin => {
    id = sent_walk(joined("ana"), steady)
    day = copy admin.send(Server.desk.review(id)).sheet.walk.days[1]
    ruling = Server.desk.rule(Seen.of(Case { id, day, stays: [], ruling: none }), :left_out, "Hm.")
    expect admin.send(ruling) fails e and e.message == "That day is no longer in doubt."
  })
}

// ## Disabled walkers

test "a disabled walker's waiting walks leave the desk, and come back as they were" with test_tabs {
  play_on_the_camino(admin => {
    ((di, di_id), (kike, _)) = (invited("di"), keeper_in(admin, "kike", "Arzúa"))
    fast = sent_walk(di, "Portomarín 1, Arzúa 2")
    slow = sent_walk(di, "Palas de Rei 10, Arzúa 11")
    rule_on(admin, fast, 2, :counted, reason: "")
    wait(11m)
    listed = admin.send(Server.desk.list(:at_desk))
    expect listed.map(it => "{it.distance}, {it.open_days} open")
      == ["53.3, 0 open", "28.5, 0 open"]
    (question, since) = (first_question(kike), checkpoint())
    decisions = [
      Server.certificates.grant(basis(admin, slow)),
      Server.desk.rule(case_for(admin, fast, 2), :left_out, "By bus."),
      Server.desk.send_back(version(di, slow), "Hm."),
    ]

    admin.send(Server.people.set_disabled(di_id, true))
    tab = admin.open_tab("/desk")
    expect tab.is_visible("There are none here.") and tab.count(css(".waiting")) == 0
    expect kike.send(Server.vouching.requests()).is_empty()
    expect kike.send(Server.vouching.answer(question, :vouched, "")) fails e
      and e.message.contains("any more")
    refusal = "This walker has been disabled, so their walk is set aside."
    for call in decisions { expect admin.send(call) fails e and e.message == refusal }
    tab.visit("/desk/{slow}")
    expect tab.is_visible(refusal) and not tab.is_visible("Grant 28.5 km")
    tab.close()

    admin.send(Server.people.set_disabled(di_id, false))
    expect admin.send(Server.desk.list(:at_desk)) == listed
    expect admin.send(Server.account.me()).at_the_desk == 2
    expect kike.send(Server.vouching.requests()).map(it => it.question.visit.date) == [may(2)]
    wait(11m)
    expect since.outgoing_calls("MAIL kike@example.com").size == 1
    admin.send(decisions[0])
  })
}

test "a disabled walker's certificate stays" {
  play_on_the_camino(admin => {
    (di, di_id) = invited("di")
    id = sent_walk(di, steady)
    certify(admin, id)
    as_granted = sheet_for(di, id)
    admin.send(Server.people.set_disabled(di_id, true))
    expect admin.send(Server.desk.list(:certified)) == [as_granted.summary]
    expect admin.send(Server.desk.review(id)).sheet == as_granted
  })
}
