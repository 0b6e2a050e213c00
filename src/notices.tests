import server/scenarios { Checkpoint, checkpoint, kill, last_as_reply, start, wait }
import ./account { joined }
import ./certificates { certify, remeasure }
import ./credentials { play_on_the_camino, version }
import ./desk { hasty, sent_walk, steady }
import ./keepers { keeper_in }

with scenarios

fn newest_link(since: Checkpoint, name: Str) -> Text {
  last_as_reply(since.outgoing_calls("MAIL {name}@example.com")).body.lines()[2]
}

test "a keeper gets one mail for several doubtful stays, even across a restart" {
  play_on_the_camino(admin => {
    _ = (keeper_in(admin, "kike", "Sarria"), keeper_in(admin, "mel", "Melide"))
    (ana, bo, since) = (joined("ana"), joined("bo"), checkpoint())
    _ = sent_walk(ana, "Spring", hasty)
    wait(5m)
    _ = sent_walk(bo, "Spring", hasty)
    kill()
    start([])
    wait(30m)
    expect since.outgoing_calls("MAIL kike@example.com").size == 1
    expect newest_link(since, "kike") == "https://app.example/stays"
    expect since.outgoing_calls("MAIL mel@example.com").is_empty()
  })
}

test "a walker is mailed when their walk is sent back, and when it's certified" {
  play_on_the_camino(admin => {
    (ana, since) = (joined("ana"), checkpoint())
    id = sent_walk(ana, "Spring", steady)
    admin.send(Server.desk.send_back(version(ana, id), "One more stamp."))
    wait(1m)
    expect newest_link(since, "ana") == "https://app.example/walks/{id}"
    ana.send(Server.credentials.send(version(ana, id)))
    certify(admin, id)
    wait(1m)
    expect newest_link(since, "ana") == "https://app.example/walks/{id}/certificate"
  })
}

test "a keeper who's appointed while a stay is waiting is mailed about it" {
  play_on_the_camino(admin => {
    _ = sent_walk(joined("ana"), "Spring", hasty)
    _ = keeper_in(admin, "kike", "Sarria")
    since = checkpoint()
    wait(11m)
    expect since.outgoing_calls("MAIL kike@example.com").size == 1
  })
}

test "a keeper is mailed when a corrected path puts a stay in doubt" {
  play_on_the_camino(admin => {
    _ = keeper_in(admin, "kike", "Sarria")
    _ = sent_walk(joined("ana"), "Spring", steady)
    since = checkpoint()
    remeasure(admin, 45)
    wait(11m)
    expect since.outgoing_calls("MAIL kike@example.com").size == 1
  })
}
