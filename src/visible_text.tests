import calls { Edit }
import test_tabs
import server/scenarios
import ../share/geography { Town }
import ./atlas
import ./desk
import ./main { play }
import ./vouching
import ./helpers/accounts { joined, keeper_in, signed_in }
import ./helpers/decisions { first_question, rule_on }
import ./helpers/maps { add_towns, play_on_the_camino }
import ./helpers/walks { hasty, sent_walk, version }

with scenarios

test as_seen {
  " O\u{a0} Cá\u{ad}davo\n"                  => "O Cádavo"
  "\u{200f}שלום"                             => "שלום"
  "산티아고?"                                => "산티아고?"
  "🚌"                                       => "🚌"
  "\u{200b}\u{200c}\u{200d}\u{2060}\u{feff}" => ""
}

test "an explanation, a reason or a town's name that's invisible is refused as blank" {
  play_on_the_camino(admin => {
    ana = joined("ana")
    id = sent_walk(ana, hasty)
    expect admin.send(Server.desk.send_back(version(ana, id), "\u{200e}")) fails e
      and e.message == "Tell the walker what's missing, in up to 1,000 characters."
    expect rule_on(admin, id, 2, :left_out, reason: "\u{200e}") fails e
      and e.message == "Tell the walker why this day is left out."
    expect admin.send(Server.atlas.add_town(Town { name: "\u{200e}" })) fails e
      and e.message == "Enter a name of up to 60 characters."
  })
}

test "a doubled space or a zero-width one doesn't make a new town" {
  play_on_the_camino(admin => {
    expect admin.send(Server.atlas.add_town(Town { name: "Palas  de Rei" })) fails e
      and e.message == "Palas de Rei is already listed."
    expect admin.send(Server.atlas.add_town(Town { name: "Sar\u{200b}ria" })) fails e
      and e.message == "Sarria is already listed."
  })
}

// ## Any mix of invisible characters and spaces

table Invisible      | text: Str {
  left_to_right      | "\u{200e}"
  zero_width_space   | "\u{200b}"
  soft_hyphen        | "\u{ad}"
  isolate            | "\u{2066}"
  variation_selector | "\u{fe0f}"
  hangul_filler      | "\u{3164}"
  tag                | "\u{e0041}"
  annotation         | "\u{fff9}"
  control            | "\u{1}"
}

table Space | text: Str {
  plain     | " "
  no_break  | "\u{a0}"
  tab       | "\t"
  wide      | "\u{3000}"
  braille   | "\u{2800}"
}

type Gap = List<(Space, Invisible?)> where it.size <= 4

fn text_of(gap: Gap) -> Text {
  gap.map(((space, invisible)) => "{space.text}{invisible?.text else ""}").join("")
}

test "text with nothing visible is refused as blank in every form" (invisible: Invisible, gap: Gap)
    with test_tabs {
  set_time_limit(2m)
  nothing = "{invisible.text}{text_of(gap)}"
  play(() => {
    admin = signed_in("admin")
    add_towns(admin, ["Sarria", "Melide"])
    (kike, _) = keeper_in(admin, "kike", "Sarria")
    id = sent_walk(joined("ana"), "Sarria 1, Melide 2")
    kike.send(Server.vouching.answer(first_question(kike), :no_record, ""))

    tab = admin.open_tab("/desk/{id}")
    tab.type("Reason for May 2", nothing)
    tab.click("Leave out May 2")
    expect tab.is_visible("Tell the walker why this day is left out.")
    tab.click("Count May 2")
    expect tab.is_visible("A keeper has no record of a stay, so say why this day counts.")
    tab.type("What's missing?", nothing)
    tab.click("Send back")
    expect tab.is_visible("Tell the walker what's missing, in up to 1,000 characters.")

    towns = admin.open_tab("/paths?list=towns")
    for opener in ["Add a town", "Edit Melide"] {
      towns.click(opener)
      towns.type("Name", nothing)
      towns.click("Save")
      expect towns.is_visible("Enter a name of up to 60 characters.")
      towns.click("Cancel")
    }
  })
}

test "a name is the same with any invisible characters or more spaces" (
  invisible: Invisible?,
  before: Gap,
  between: Gap,
) {
  name = "{text_of(before)}Pa{invisible?.text else ""}las {text_of(between)}de Rei{text_of(before)}"
  play(() => {
    admin = signed_in("admin")
    add_towns(admin, ["Palas de Rei", "Palasde Rei"])
    expect admin.send(Server.atlas.add_town(Town { name })) fails e
      and e.message == "Palas de Rei is already listed."
    renaming = Server.atlas.change_town(2, Edit.of(Town { name: "Palasde Rei" }, Town { name }))
    expect admin.send(renaming) fails e and e.message == "Palas de Rei is already listed."
  })
}
