// What a merge does to keepers and their answers.
import test_tabs { css }
import server/scenarios { TestClient, checkpoint, wait }
import ../share/testimony { Reply }
import ./keepers
import ./vouching
import ./helpers/accounts { joined, keeper_in, posts }
import ./helpers/decisions { certify, first_question, rule_on }
import ./helpers/maps { merge_towns, play_with_finisterre, town_id }
import ./helpers/walks { distances, sent_walk, sheet_for }

with scenarios

// The note is the town's name.
fn answer_in(keeper: TestClient, town: Str, reply: Reply) {
  request = keeper.send(Server.vouching.requests()).first_where(it => it.town == town)
    else panic("they aren't asked about {town}")
  keeper.send(Server.vouching.answer(request.question, reply, town))
}

test "a keeper and his denial pass to the kept town, whose own keeper is asked and mailed"
    with test_tabs {
  play_with_finisterre(admin => {
    ((kike, _), (flor, _)) =
      (keeper_in(admin, "kike", "Finisterre"), keeper_in(admin, "flor", "Fisterra"))
    ana = joined("ana")
    id = sent_walk(ana, "Negreira 1, Finisterre 2")
    answer_in(kike, "Finisterre", :no_record)
    rule_on(admin, id, 2, :counted)
    expect distances(ana, id) == "66.0: 0.0 66.0?" and sheet_for(ana, id).summary.open_days == 0
    wait(11m)

    since = checkpoint()
    merge_towns(admin)
    wait(11m)
    expect since.outgoing_calls("MAIL flor@example.com").size == 1
    expect since.outgoing_calls("MAIL kike@example.com").is_empty()
    expect posts(admin) == ["flor, Fisterra, Casa flor", "kike, Fisterra, Casa kike"]
    expect flor.send(Server.vouching.requests()).map(it => (it.town, it.reply))
      == [("Fisterra", none)]

    (desk, hostel) = (admin.open_tab("/desk/{id}"), kike.open_tab("/stays"))
    expect desk.is_visible("Rule on 1 doubtful day first.") and desk.is_disabled("Grant 65.4 km")
    expect desk.texts(css(".evidence dt")) == ["Negreira, May 1", "Fisterra, May 2"]
    expect desk.is_visible("kike of Casa kike has no record")
    expect hostel.texts(css(".requests hgroup > *")) == ["ana", "Fisterra · Saturday, May 2, 2026"]
    hostel.click("Change")
    hostel.click("They were here")
    desk.reload()
    expect desk.is_visible("kike of Casa kike vouches for it")
    expect not desk.is_visible("kike of Casa kike has no record")
  })
}

test "a keeper who was already asked about a stay in the duplicate isn't mailed again" {
  play_with_finisterre(admin => {
    (kike, _) = keeper_in(admin, "kike", "Finisterre")
    _ = sent_walk(joined("ana"), "Negreira 1, Finisterre 2")
    wait(11m)
    since = checkpoint()
    merge_towns(admin)
    wait(11m)
    expect since.outgoing_calls("MAIL kike@example.com").is_empty()
    expect first_question(kike).visit.town == town_id(admin, "Fisterra")
  })
}

test "of a keeper's answers in both towns, a denial prevails, and otherwise the kept town's" {
  play_with_finisterre(admin => {
    (kike, kike_id) = keeper_in(admin, "kike", "Finisterre")
    admin.send(Server.keepers.appoint(kike_id, town_id(admin, "Fisterra"), "O Faro"))
    ana = joined("ana")
    ids = ["Finisterre", "Fisterra"].map(town => sent_walk(ana, "Negreira 1, {town} 2"))
    (in_duplicate, in_kept, expected): (Reply, Reply, Str) = each(
      (:vouched, :vouched, "vouched in Fisterra at O Faro"),
      (:vouched, :no_record, "no_record in Fisterra at O Faro"),
      (:no_record, :vouched, "no_record in Finisterre at Casa kike"),
      (:no_record, :no_record, "no_record in Fisterra at O Faro"),
    )
    answer_in(kike, "Finisterre", in_duplicate)
    answer_in(kike, "Fisterra", in_kept)

    merge_towns(admin)
    expect posts(admin) == ["kike, Fisterra, O Faro"]
    expect kike.send(Server.vouching.requests()).size == 1
    for id in ids {
      said = sheet_for(ana, id).stays.flat_map(stay => stay.testimonies)
      expect said.map(it => "{it.reply.name} in {it.note} at {it.hostel}") == [expected]
    }
  })
}

test "a denial passes on after its keeper has left, and shows on a day that's no longer doubtful" {
  play_with_finisterre(admin => {
    (ana, (kike, kike_id)) = (joined("ana"), keeper_in(admin, "kike", "Finisterre"))
    id = sent_walk(ana, "Finisterre 1, Muxía 2")
    answer_in(kike, "Finisterre", :no_record)
    has_left = each(false, true)
    if has_left {
      admin.send(Server.keepers.dismiss(kike_id, town_id(admin, "Finisterre")))
    }

    merge_towns(admin)
    expect distances(ana, id) == "27.8: 0.0 27.8"
    expect sheet_for(ana, id).stays.map(stay => (stay.visit.town, stay.is_disputed()))
      == [(town_id(admin, "Fisterra"), true)]
    expect kike.send(Server.vouching.requests()).is_empty() == has_left
  })
}

test "a certified walk still shows what the duplicate's keepers said" {
  play_with_finisterre(admin => {
    (ana, (kike, _)) = (joined("ana"), keeper_in(admin, "kike", "Finisterre"))
    id = sent_walk(ana, "Negreira 1, Finisterre 2")
    if each(false, true) { answer_in(kike, "Finisterre", :no_record) }
    rule_on(admin, id, 2, :counted)
    certify(admin, id)
    as_granted = sheet_for(ana, id)
    merge_towns(admin)
    expect sheet_for(ana, id) == as_granted
  })
}

test "a page that was opened before the merge can't answer, appoint or remove in the duplicate" {
  play_with_finisterre(admin => {
    (kike, kike_id) = keeper_in(admin, "kike", "Finisterre")
    _ = sent_walk(joined("ana"), "Negreira 1, Finisterre 2")
    question = first_question(kike)
    merge_towns(admin)
    for reply in [
      kike.post_call(Server.vouching.answer(question, :vouched, "")),
      admin.post_call(Server.keepers.appoint(kike_id, question.visit.town, "O Faro")),
      admin.post_call(Server.keepers.dismiss(kike_id, question.visit.town)),
    ] {
      expect reply.status() == 400 and reply.contains("Finisterre has been merged into Fisterra.")
    }

    expect posts(admin) == ["kike, Fisterra, Casa kike"]
  })
}
