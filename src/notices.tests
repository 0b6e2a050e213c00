import calls { Edit, Seen }
import server/scenarios { Checkpoint, TestClient, checkpoint, kill, last_as_reply, start, wait }
import ../share/days { Visit }
import ../share/geography { Length, Path, Town }
import ./access { Question }
import ./account
import ./atlas
import ./credentials
import ./desk
import ./keepers
import ./main { play }
import ./people
import ./vouching
import ./helpers/accounts { invited, joined, keeper_in, signed_in }
import ./helpers/decisions { certify }
import ./helpers/maps {
  add_path, add_towns, change_path, merge_towns, play_on_the_camino, settle_loop,
}
import ./helpers/walks { draft_walk, hasty, send_to_desk, sent_walk, steady, version }

with scenarios

fn newest_link(since: Checkpoint, name: Str) -> Text {
  last_as_reply(since.outgoing_calls("MAIL {name}@example.com")).body.lines()[2]
}

test "a keeper gets one mail for several doubtful stays, even across a restart" {
  play_on_the_camino(admin => {
    _ = (keeper_in(admin, "kike", "Sarria"), keeper_in(admin, "mel", "Melide"))
    (ana, bo, since) = (joined("ana"), joined("bo"), checkpoint())
    _ = sent_walk(ana, hasty)
    wait(5m)
    _ = sent_walk(bo, hasty)
    kill()
    start([])
    wait(30m)
    expect since.outgoing_calls("MAIL kike@example.com").size == 1
    expect newest_link(since, "kike") == "https://app.example/stays"
    expect since.outgoing_calls("MAIL mel@example.com").is_empty()
  })
}

test "a walker is mailed when their walk is sent back, and when it's certified" {
  play_on_the_camino(admin => {
    (ana, since) = (joined("ana"), checkpoint())
    id = sent_walk(ana, steady)
    admin.send(Server.desk.send_back(version(ana, id), "One more stamp."))
    wait(1m)
    expect newest_link(since, "ana") == "https://app.example/walks/{id}"
    send_to_desk(ana, id)
    certify(admin, id)
    wait(1m)
    expect newest_link(since, "ana") == "https://app.example/walks/{id}/certificate"
  })
}

test "a keeper who's appointed while a stay is waiting is mailed about it" {
  play_on_the_camino(admin => {
    _ = sent_walk(joined("ana"), hasty)
    _ = keeper_in(admin, "kike", "Sarria")
    since = checkpoint()
    wait(11m)
    expect since.outgoing_calls("MAIL kike@example.com").size == 1
  })
}

test "a keeper is mailed when a corrected path puts a stay in doubt" {
  play_on_the_camino(admin => {
    _ = keeper_in(admin, "kike", "Sarria")
    _ = sent_walk(joined("ana"), steady)
    since = checkpoint()
    change_path(admin, "Sarria", "Portomarín", Path { length: 45 })
    wait(11m)
    expect since.outgoing_calls("MAIL kike@example.com").size == 1
  })
}

// ## Whatever order things happen in

type Keeper = kike | pia
type Stop = sarria | portomarin | palas
type Walker = ana | bo

type Action =
  | send(Walker)
  | take_back(Walker)
  | appoint(Keeper, Stop)
  | dismiss(Keeper, Stop)
  | answer(Keeper)
  | set_path(is_long: Bool)
  | remove_path
  | split_path
  | merge_palas
  | set_disabled(Walker, Bool)

type Actions = List<Action> where it.size <= 8

// Ana's walk always has a doubtful day, and Bo's only while a path is long, missing or split.
fn check_lists_and_mail(actions: [Action]) {
  play(() => {
    admin = signed_in("admin")
    for stop in Stop.all {
      _ = admin.send(Server.atlas.add_town(Town { name: stop.name }))
    }

    admin.send(Server.atlas.add_path(1, 2, 22, ""))
    admin.send(Server.atlas.add_path(2, 3, 25, ""))
    keepers = Keeper.all.map(keeper => invited(keeper.name))
    accounts = Walker.all.map(walker => invited(walker.name))
    var walkers = accounts.map(account => copy account.0)
    var is_sent = [false, false], is_disabled = [false, false]
    walks = [
      draft_walk(walkers[0], "sarria 1, palas 2"),
      draft_walk(walkers[1], "sarria 1, portomarin 2, palas 3"),
    ]

    for turn, action in actions {
      (earlier, since) = (keepers.map(keeper => unanswered(keeper.0)), checkpoint())
      first_path = admin.send(Server.atlas.whole()).paths.first_where(it => it.ends == (1, 2))
      is_merged = actions[..turn].has(:merge_palas)
      match action {
        :send(who) => {
          (walker, id) = (walkers[Int(who)], walks[Int(who)])
          if not is_disabled[Int(who)] and not is_sent[Int(who)] {
            is_sent[Int(who)] = true
            send_to_desk(walker, id)
          }
        }
        :take_back(who) => {
          (walker, id) = (walkers[Int(who)], walks[Int(who)])
          if not is_disabled[Int(who)] and is_sent[Int(who)] {
            is_sent[Int(who)] = false
            walker.send(Server.credentials.take_back(id))
          }
        }
        :appoint(who, stop) =>
          admin.send(Server.keepers.appoint(keepers[Int(who)].1, town_for(stop, is_merged), "Casa"))
        :dismiss(who, stop) =>
          admin.send(Server.keepers.dismiss(keepers[Int(who)].1, town_for(stop, is_merged)))
        :answer(who) => if earlier[Int(who)].first() is some(question) {
          keepers[Int(who)].0.send(Server.vouching.answer(question, :no_record, ""))
        }
        :set_path(is_long) => {
          length: Length = if is_long { 45 } else { 22 }
          if first_path is some(listed) {
            _ = admin.send(Server.atlas.change_path((1, 2), Edit.of(listed.path, Path { length })))
          } else {
            admin.send(Server.atlas.add_path(1, 2, length, ""))
          }
        }
        :remove_path => if first_path is some(listed) {
          admin.send(Server.atlas.remove_path(Seen.of(listed)))
        }
        :split_path => if not is_merged and not actions[..turn].has(:split_path) {
          split_second_path(admin)
        }
        :merge_palas => if not is_merged { merge_towns(admin, "palas", "portomarin") }
        :set_disabled(who, is_now) => {
          admin.send(Server.people.set_disabled(accounts[Int(who)].1, is_now))
          is_disabled[Int(who)] = is_now
          if not is_now { walkers[Int(who)] = signed_in(who.name) }
        }
      }

      waiting = Walker.all
        .filter(it => is_sent[Int(it)] and not is_disabled[Int(it)])
        .map(it => Text(it.name))
      expect admin.send(Server.desk.list(:at_desk)).map(it => copy it.walker) == waiting
      expect admin.send(Server.account.me()).at_the_desk == waiting.size
      for i, (keeper, _) in keepers {
        requests = keeper.send(Server.vouching.requests())
        expect requests.all(it => waiting.has(it.walker))

        // A keeper sees, and can answer again, just those denials of theirs that the desk sees.
        denied = requests.filter(it => it.reply == :no_record)
        expect Set.of(denied.map(it => (copy it.walker, it.question.visit)))
          == denials_at_the_desk(admin, Keeper.all[i])
        for request in denied {
          keeper.send(Server.vouching.answer(request.question, :no_record, ""))
        }
      }

      wait(11m)
      for i, keeper in Keeper.all {
        var known = copy earlier[i]
        for edit question in known {
          if action is :merge_palas and question.visit.town == 3 { question.visit.town = 2 }
        }

        has_news = unanswered(keepers[i].0).any(question => not known.has(question))
        expect since.outgoing_calls("MAIL {keeper.name}@example.com").size
          == if has_news { 1 } else { 0 }
      }
    }
  })
}

fn town_for(stop: Stop, is_merged: Bool) -> Int {
  if is_merged and stop is :palas { 2 } else { Int(stop) + 1 }
}

// Its halves come to just over a day's walk.
fn split_second_path(admin: TestClient) {
  change_path(admin, "portomarin", "palas", Path { length: 40 })
  add_towns(admin, ["gonzar"])
  add_path(admin, "portomarin", "gonzar", 20)
  settle_loop(admin, "gonzar", "palas", 21, :same_ground)
}

// Each walker and stay that this keeper is shown to deny, in the towns that they still keep.
fn denials_at_the_desk(admin: TestClient, keeper: Keeper) -> Set<(Text, Visit)> {
  posts = admin.send(Server.keepers.list()).filter(it => it.name == keeper.name)
  var denials = Set<(Text, Visit)>()
  for listed in admin.send(Server.desk.list(:at_desk)) {
    for stay in admin.send(Server.desk.review(listed.id)).sheet.stays {
      if stay.testimonies.any(it => it.keeper == keeper.name and it.reply is :no_record)
          and posts.any(it => it.town_id == stay.visit.town) {
        denials.add((listed.walker, stay.visit))
      }
    }
  }

  denials
}

fn unanswered(keeper: TestClient) -> List<Question> {
  keeper.send(Server.vouching.requests()).filter(it => it.reply is none).map(it => copy it.question)
}

test "a keeper is mailed just when their list gains a stay to answer" (actions: Actions) {
  set_time_limit(2m)
  check_lists_and_mail([:appoint(:kike, :sarria), :send(:ana), :send(:bo)] + actions)
}

test "a keeper is mailed just when their list gains a stay, on a busy afternoon" {
  check_lists_and_mail([
    :appoint(:kike, :sarria),
    :send(:ana),
    :send(:bo),
    :appoint(:kike, :sarria),
    :answer(:kike),
    :appoint(:pia, :sarria),
    :take_back(:ana),
    :send(:ana),
    :set_path(true),
    :remove_path,
    :set_path(false),
    :remove_path,
    :dismiss(:pia, :sarria),
    :appoint(:pia, :portomarin),
    :appoint(:kike, :palas),
    :split_path,
    :set_disabled(:ana, false),
    :set_disabled(:ana, true),
    :set_disabled(:bo, true),
    :appoint(:pia, :palas),
    :set_path(false),
    :remove_path,
    :set_disabled(:ana, false),
    :set_disabled(:bo, false),
  ])
}

test "a keeper is mailed just when their list gains a stay, around a merge" (actions: Actions) {
  set_time_limit(2m)
  check_lists_and_mail(
    [:appoint(:kike, :palas), :appoint(:pia, :portomarin), :send(:ana), :set_path(true)]
      + actions.first_items(3)
      + [:merge_palas]
      + actions
  )
}

test "a keeper can change any denial of theirs that the desk sees" (actions: Actions) {
  set_time_limit(2m)
  check_lists_and_mail(
    [:appoint(:kike, :sarria), :send(:bo), :remove_path, :answer(:kike), :set_path(false)] + actions
  )
}
