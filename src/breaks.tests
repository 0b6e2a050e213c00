// Where the walking stopped in one town and began again in another.
import test_tabs { css }
import server/scenarios { kill, start }
import ./certificates
import ./helpers/accounts { joined }
import ./helpers/decisions { basis, certify, rule_on }
import ./helpers/maps { add_towns, play_on_the_camino, rename_town }
import ./helpers/pages { figures }
import ./helpers/walks { breaks, bus_to_leon, sent_walk, sheet_for }

with scenarios

const four_buses = """
  Burgos 1, Hontanas 2, Castrojeriz* 3, Frómista 4, Carrión de los Condes* 5, Terradillos de los Templarios 6, Sahagún* 7, El Burgo Ranero 8, Mansilla de las Mulas* 9, León 10
  """

test "a ride, a rest, a jump and a day that's left out make one break together" {
  play_on_the_camino(admin => {
    add_towns(admin, ["Madrid"])
    ana = joined("ana")
    id = sent_walk(
      ana,
      "Belorado 1, Burgos 3, Madrid* 4, Madrid 5, León 6, Astorga 7, Foncebadón 8",
    )
    expect breaks(ana, id) == ["Burgos to León"]
    rule_on(admin, id, 7, :left_out)
    expect breaks(ana, id) == ["Burgos to Astorga"]
  })
}

test "a grant is refused if any break's town has been renamed since the volunteer saw it" {
  play_on_the_camino(admin => {
    ana = joined("ana")
    id = sent_walk(ana, four_buses)
    stale = basis(admin, id)
    rename_town(admin, each("Sahagún", "El Burgo Ranero"), "Elsewhere")
    expect admin.send(Server.certificates.grant(stale)) fails e and e.code == "changed_elsewhere"

    certify(admin, id)
    expect sheet_for(ana, id).certificate?.breaks == sheet_for(ana, id).breaks
    expect breaks(ana, id).count(it => it.contains("Elsewhere")) == 1
  })
}

test "a certificate names its break, and keeps it through a renaming and a restart" with test_tabs {
  play_on_the_camino(admin => {
    ana = joined("ana")
    id = sent_walk(ana, bus_to_leon)
    certify(admin, id)
    rename_town(admin, "León", "Llión")
    kill()
    start([])
    tab = ana.open_tab("/walks/{id}")
    expect tab.texts(css(".breaks h2, .breaks li"))
      == ["1 break in the walk", "From Burgos to León"]
    tab.click("Open the certificate")
    expect tab.texts(css(".distance, .extent, .breaks")) == [
      "50.4 km",
      "setting out from San Juan de Ortega on May 1, 2026, and reaching San Martín del Camino on May 3, 2026,",
      "with a break from Burgos to León.",
    ]
  })
}

test "a walk's page lists every break, and its certificate names the first three" with test_tabs {
  play_on_the_camino(admin => {
    ana = joined("ana")
    id = sent_walk(ana, four_buses)
    listed: List<Text> = [
      "From Hontanas to Castrojeriz",
      "From Frómista to Carrión de los Condes",
      "From Terradillos de los Templarios to Sahagún",
      "From El Burgo Ranero to Mansilla de las Mulas",
    ]

    desk = admin.open_tab("/desk/{id}")
    expect figures(desk)[0] == "118.5 km" and desk.texts(css(".breaks li")) == listed
    desk.click("Grant 118.5 km")
    desk.click("Grant it")
    desk.click("Open the certificate")
    expect desk.texts(css(".breaks")) == [
      "with breaks from Hontanas to Castrojeriz, from Frómista to Carrión de los Condes, from Terradillos de los Templarios to Sahagún, and 1 more.",
    ]
    expect ana.open_tab("/walks/{id}").texts(css(".breaks li")) == listed
  })
}

test "a certificate with just three breaks has no more to mention" with test_tabs {
  play_on_the_camino(admin => {
    ana = joined("ana")
    id = sent_walk(ana, four_buses.replace(", León 10", ""))
    certify(admin, id)
    expect ana.open_tab("/walks/{id}/certificate").texts(css(".breaks")) == [
      "with breaks from Hontanas to Castrojeriz, from Frómista to Carrión de los Condes, and from Terradillos de los Templarios to Sahagún.",
    ]
  })
}
