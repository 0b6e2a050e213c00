import test_tabs
import server/scenarios { anonymous, checkpoint }
import ./main { play }
import ./people
import ./reset
import ./helpers/accounts { id_of, invited, joined, mailed_code, posts, signed_in }
import ./helpers/maps { play_on_the_camino, town_id }
import ./helpers/walks { sent_walk }
import ./desk
import ./account

test "an admin invites a volunteer, demotes them, and disables them" with scenarios, test_tabs {
  play(() => {
    (office, since) = (signed_in("admin").open_tab("/paths"), checkpoint())
    office.click("People")
    office.type("Their name", "ann")
    office.type("Their email", "ann@example.com")
    office.type("Their role", "volunteer")
    office.click("Invite")
    anonymous().send(Server.reset.set_password(mailed_code("ann", since), "a-password"))

    ann = signed_in("ann")
    expect ann.send(Server.people.list()).size == 2
    office.click("Change ann@example.com")
    office.click("Make walker")
    expect ann.send(Server.people.list()) fails e and e.kind is :forbidden
    office.click("Change ann@example.com")
    office.click("Disable")
    expect ann.send(Server.people.list()) fails e and e.kind is :signed_out
  })
}

test "a volunteer can't give a role, or change their equals or an admin" with scenarios {
  play(() => {
    ((ann, _), _) = (invited("ann", :volunteer), invited("bo", :volunteer))
    inviting = Server.people.invite("cy", "cy@example.com", :volunteer)
    expect ann.send(inviting) fails e and e.kind is :forbidden
    for person in ann.send(Server.people.list()) {
      expect ann.send(Server.people.set_disabled(person.id, true)) fails e and e.kind is :forbidden
    }
  })
}

test "an admin can disable another, even the first, but not themselves" with scenarios {
  play(() => {
    ((ann, ann_id), first) = (invited("ann", :admin), signed_in("admin"))
    ann.send(Server.people.set_disabled(id_of(ann, "admin"), true))
    expect first.send(Server.people.list()) fails e and e.kind is :signed_out
    expect ann.send(Server.people.set_disabled(ann_id, true)) fails e and e.kind is :forbidden
  })
}

test "a volunteer corrects a walker's name, but not their own" with scenarios, test_tabs {
  play(() => {
    ((ana, _), (vera, vera_id)) = (invited("ana"), invited("vera", :volunteer))
    tab = vera.open_tab("/people")
    tab.click("Change ana@example.com")
    tab.click("Correct their name")
    tab.type("Name, as on their credential", "Ana Ruiz")
    tab.click("Save")
    expect ana.send(Server.account.me()).name == "Ana Ruiz"
    admin = signed_in("admin")
    expect admin.send(Server.people.rename(id_of(admin, "admin"), Edit.of("Admin", "Xan"))) == "Xan"
    expect vera.send(Server.people.rename(vera_id, Edit.of("vera", "Ana Ruiz"))) fails e
      and e.kind is :forbidden
  })
}

test "a corrected name can't be blank, or over 100 characters" with scenarios {
  play(() => {
    ((_, ana_id), name) = (invited("ana"), each(Text(" "), "a".repeat(101)))
    expect signed_in("admin").send(Server.people.rename(ana_id, Edit.of("ana", name))) fails e
      and e.message == "Enter a name of up to 100 characters."
  })
}

test "withdrawing an invitation ends its link, and any appointment as a keeper" with scenarios {
  play_on_the_camino(admin => {
    since = checkpoint()
    admin.send(Server.people.invite("pia", "pia@example.com", :walker))
    (pia_id, code) = (id_of(admin, "pia"), mailed_code("pia", since))
    admin.send(Server.keepers.appoint(pia_id, town_id(admin, "Palas de Rei"), "Casa pia"))
    _ = sent_walk(joined("ana"), "Sarria 1, Palas de Rei 2")
    expect admin.send(Server.desk.list(:at_desk)).map(it => it.unanswered) == [1]

    admin.send(Server.people.withdraw(pia_id))
    expect admin.send(Server.people.list()).map(it => it.name).sorted() == ["Admin", "ana"]
    expect posts(admin).is_empty()
    expect admin.send(Server.desk.list(:at_desk)).map(it => it.unanswered) == [0]
    expect anonymous().send(Server.reset.set_password(code, "a-password")) fails e
      and e.message == "This link has been used or has expired."
  })
}
