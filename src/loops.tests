import server/scenarios { TestClient }
import ../share/geography { Length }
import ./atlas { add_towns }
import ./credentials { play_on_the_camino, town_id }

with scenarios

pub fn join(volunteer: TestClient, from: Str, to: Str, length: Length) {
  volunteer.send(
    Server.atlas.add_path(town_id(volunteer, from), town_id(volunteer, to), length, "")
  )
}

// Ferreiros lies on the path from Sarria to Portomarín, and is only joined to Sarria so far.
fn play_with_ferreiros(scene: fn(TestClient)) {
  play_on_the_camino(admin => {
    add_towns(admin, ["Ferreiros"])
    join(admin, "Sarria", "Ferreiros", 13.1)
    scene(admin)
  })
}

test "the second half of a path that's already listed isn't saved unasked" {
  play_with_ferreiros(admin => {
    known = admin.send(Server.atlas.whole())
    expect join(admin, "Ferreiros", "Portomarín", 9.3) fails e and e.code == "close_loop"
    expect admin.send(Server.atlas.whole()) == known
  })
}
