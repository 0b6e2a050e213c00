import calls { Seen }
import test_tabs { css }
import server/scenarios { becomes_true }
import ./credentials
import ./desk { Case }
import ./keepers
import ./stamps
import ./helpers/accounts { joined, keeper_in }
import ./helpers/decisions { first_question }
import ./helpers/maps { play_on_the_camino, town_id }
import ./helpers/samples { may }
import ./helpers/walks { draft_walk, hasty, send_to_desk, sent_walk, sheet_for, steady, version }

with scenarios

test "a keeper is asked about a doubtful stay, and the walker and the desk see the answer"
    with test_tabs {
  play_on_the_camino(admin => {
    (ana, (kike, _)) = (joined("ana"), keeper_in(admin, "kike", "Palas de Rei"))
    id = sent_walk(ana, hasty)
    (home, hostel) = (ana.open_tab("/walks/{id}"), kike.open_tab("/stays"))
    expect home.texts(css(".evidence dt")) == ["Sarria, May 1", "Palas de Rei, May 2"]
    expect home.texts(css(".evidence dd")) == ["No keeper to ask", "Waiting for the keeper"]
    expect admin.open_tab("/desk").texts(css("tbody td"))[4] == "1"
    expect hostel.texts(css(".requests hgroup > *"))
      == ["ana", "Palas de Rei · Saturday, May 2, 2026"]

    expect kike.open_tab("/").is_visible("1 stay needs your word")

    hostel.type("Note for the walker and the desk (optional)", "Not in the book.")
    hostel.press("enter")
    expect hostel.texts(css(".waiting")) == ["1"]
    hostel.click("I have no record")
    expect hostel.is_visible("You have no record of it") and hostel.count(css(".waiting")) == 0
    desk = admin.open_tab("/desk/{id}")
    expect desk.is_visible("kike of Casa kike has no record")
      and desk.is_visible("“Not in the book.”")

    hostel.click("Change")
    hostel.click("They were here")
    expect becomes_true(15s, () => home.is_visible("kike of Casa kike vouches for it"))
    expect admin.send(Server.desk.list(:at_desk))[0].unanswered == 0
  })
}

test "nobody is asked about a draft, an ordinary day, or another town" {
  play_on_the_camino(admin => {
    ((kike, _), (mel, _)) = (keeper_in(admin, "kike", "Sarria"), keeper_in(admin, "mel", "Melide"))
    _ = (draft_walk(joined("ana"), hasty), sent_walk(joined("bo"), steady))
    expect kike.send(Server.vouching.requests()).is_empty()

    _ = sent_walk(joined("cy"), hasty)
    expect kike.send(Server.vouching.requests()).map(request => copy request.walker) == ["cy"]
    expect mel.send(Server.vouching.requests()).is_empty()
    vouching = Server.vouching.answer(first_question(kike), :vouched, "")
    expect mel.send(vouching) fails e and e.message.contains("where you're a keeper")
    expect admin.send(vouching) fails e and e.kind is :forbidden
  })
}

test "a keeper who walks isn't asked about themselves" {
  play_on_the_camino(admin => {
    (kike, kike_id) = keeper_in(admin, "kike", "Sarria")
    id = sent_walk(kike, hasty)
    expect kike.send(Server.vouching.requests()).is_empty()
    stay = copy sheet_for(kike, id).stays[0]
    expect not stay.has_keeper
    question = Question { walker_id: kike_id, visit: stay.visit }
    expect kike.send(Server.vouching.answer(question, :vouched, "")) fails e
      and e.message.contains("your own stay")
  })
}

test "an answer is refused once the walk is taken back, or the keeper is removed" {
  play_on_the_camino(admin => {
    (ana, (kike, kike_id)) = (joined("ana"), keeper_in(admin, "kike", "Sarria"))
    id = sent_walk(ana, hasty)
    question = first_question(kike)
    ana.send(Server.credentials.take_back(id))
    expect kike.send(Server.vouching.answer(question, :vouched, "")) fails e
      and e.message.contains("any more")
    send_to_desk(ana, id)
    admin.send(Server.keepers.dismiss(kike_id, question.visit.town))
    expect kike.send(Server.vouching.answer(question, :vouched, "")) fails e
      and e.kind is :forbidden
  })
}

test "an answer follows its walker to a new credential, but not to another date or walker" {
  play_on_the_camino(admin => {
    (ana, bo, (kike, _)) = (joined("ana"), joined("bo"), keeper_in(admin, "kike", "Sarria"))
    id = sent_walk(ana, hasty)
    kike.send(Server.vouching.answer(first_question(kike), :no_record, ""))
    ana.send(Server.credentials.take_back(id))
    ana.send(Server.credentials.delete(version(ana, id)))

    expect sheet_for(ana, sent_walk(ana, hasty)).stays[0].is_disputed()
    later = sent_walk(ana, "Sarria 5, Palas de Rei 6")
    expect sheet_for(ana, later).stays[0].is_unanswered()
    expect sheet_for(bo, sent_walk(bo, hasty)).stays[0].is_unanswered()
  })
}

test "a stay between two doubtful days shows under both, and is asked about once" with test_tabs {
  play_on_the_camino(admin => {
    (ana, (kike, _)) = (joined("ana"), keeper_in(admin, "kike", "Palas de Rei"))
    id = sent_walk(ana, "Sarria 5, Palas de Rei 6, O Pedrouzo 7")
    _ = sent_walk(joined("bo"), hasty)
    expect ana.open_tab("/walks/{id}").texts(css(".evidence dt"))
      == ["Sarria, May 5", "Palas de Rei, May 6", "Palas de Rei, May 6", "O Pedrouzo, May 7"]
    expect kike.open_tab("/stays").texts(css(".requests h2")) == ["bo", "ana"]
  })
}

test "a keeper's denial still counts after the walker adds a later stamp to that day"
    with test_tabs {
  play_on_the_camino(admin => {
    (ana, (kike, _)) = (joined("ana"), keeper_in(admin, "kike", "Palas de Rei"))
    id = sent_walk(ana, "Sarria 1, Palas de Rei 2")
    kike.send(Server.vouching.answer(first_question(kike), :no_record, ""))
    ana.send(Server.credentials.take_back(id))
    ana.send(Server.stamps.add(id, town_id(ana, "Melide"), may(2), ""))
    send_to_desk(ana, id)

    desk = admin.open_tab("/desk/{id}")
    expect desk.is_visible("kike of Casa kike has no record")
    desk.click("Count May 2")
    expect desk.is_visible("A keeper has no record of a stay, so say why this day counts.")
  })
}

test "a keeper's denial still shows after the walker redates another stamp to slow the day down"
    with test_tabs {
  play_on_the_camino(admin => {
    (ana, (kike, _)) = (joined("ana"), keeper_in(admin, "kike", "Palas de Rei"))
    id = sent_walk(ana, "Sarria 2, Palas de Rei 3")
    kike.send(Server.vouching.answer(first_question(kike), :no_record, ""))
    ana.send(Server.credentials.take_back(id))
    _ = ana.send(Server.stamps.remove(id, sheet_for(ana, id).stamps[0].id))
    ana.send(Server.stamps.add(id, town_id(ana, "Sarria"), may(1), ""))
    send_to_desk(ana, id)

    desk = admin.open_tab("/desk/{id}")
    expect desk.is_visible("Keepers have no record of 1 stay.")
    expect desk.texts(css(".evidence dt")) == ["Palas de Rei, May 3"]
    expect desk.is_visible("kike of Casa kike has no record")

    // It's only evidence, so the day needs no ruling and can't have one.
    expect not desk.is_disabled("Grant 47.0 km") and not desk.is_visible("Leave out May 3")
    sheet = sheet_for(ana, id)
    case = Case { id, day: sheet.walk.days[1], stays: sheet.stays, ruling: none }
    expect admin.send(Server.desk.rule(Seen.of(case), :left_out, "Hm.")) fails e
      and e.message == "That day is no longer in doubt."
  })
}

test "a keeper can take back a denial after its day has stopped being doubtful" with test_tabs {
  play_on_the_camino(admin => {
    ((kike, _), (pia, _)) = (keeper_in(admin, "kike", "Arzúa"), keeper_in(admin, "pia", "Arzúa"))
    cy = joined("cy")
    id = sent_walk(cy, "Portomarín 2, Arzúa 3")
    question = first_question(kike)
    kike.send(Server.vouching.answer(question, :no_record, ""))
    cy.send(Server.credentials.take_back(id))
    expect kike.send(Server.vouching.requests()).is_empty()

    _ = cy.send(Server.stamps.remove(id, sheet_for(cy, id).stamps[0].id))
    cy.send(Server.stamps.add(id, town_id(cy, "Palas de Rei"), may(2), ""))
    send_to_desk(cy, id)
    (desk, hostel) = (admin.open_tab("/desk/{id}"), kike.open_tab("/stays"))
    warning = "Keepers have no record of 1 stay."
    expect desk.is_visible("No day is left in doubt.") and desk.is_visible(warning)
    expect hostel.texts(css(".requests hgroup > *")) == ["cy", "Arzúa · Sunday, May 3, 2026"]
    expect hostel.is_visible("You have no record of it") and hostel.count(css(".waiting")) == 0
    expect pia.send(Server.vouching.requests()).is_empty()
    expect pia.send(Server.vouching.answer(question, :vouched, "")) fails e and e.kind is :not_found

    hostel.click("Change")
    hostel.click("They were here")
    expect hostel.is_visible("Nobody needs your word just now.")
    expect becomes_true(15s, () => not desk.is_visible(warning))
  })
}

test "a denial is off its keeper's list once no waiting walk has that stamp" {
  play_on_the_camino(admin => {
    (cy, (kike, _)) = (joined("cy"), keeper_in(admin, "kike", "Arzúa"))
    id = sent_walk(cy, "Portomarín 2, Arzúa 3")
    kike.send(Server.vouching.answer(first_question(kike), :no_record, ""))
    cy.send(Server.credentials.take_back(id))
    _ = sent_walk(cy, "Palas de Rei 3, Arzúa 4")
    _ = sent_walk(joined("bo"), "Palas de Rei 2, Arzúa 3")
    expect kike.send(Server.vouching.requests()).is_empty()
  })
}
