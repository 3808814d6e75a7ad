import ./materials { Material, Tone }

// The kinds differ in their pitch, their roughness or their number of tones.
fn body_of(kind: Int) -> Body {
  tone = Tone { hertz: 100.0 + F32(kind / 12), decay: 0.1, gain: 0.5 }
  Body(Material { roughness: F32(kind / 6 % 2), tones: List.filled(1 + kind % 6, tone) }, 8000)
}

fn Shelf.has(self, id: BodyId, body: Body) -> Bool {
  @roughness(id) == body.roughness and @energy(id) == body.energy and @modes_of(id) == body.modes
}

test "objects of one material share a body, until the last of them is removed" {
  var shelf = Shelf()
  id = shelf.add(body_of(2))
  expect shelf.add(body_of(2)) == id

  shelf.remove(id)
  expect shelf.add(body_of(8)) != id and shelf.has(id, body_of(2))

  shelf.remove(id)
  expect shelf.add(body_of(14)) == id and shelf.has(id, body_of(14)) and shelf.modes.size == 6
}

test "bodies that have the same hash are told apart" {
  var shelf = Shelf()
  ids = List.filled_by(600, kind => shelf.add(body_of(kind)))
  for kind, id in ids { expect shelf.has(id, body_of(kind)) }
}

type Step = add(u8) | remove(u8)

test "each object keeps its body while others come and go" (steps: List<Step>) {
  var shelf = Shelf(), kept = List<(BodyId, Body)>()
  for step in steps {
    match step {
      :add(kind) => kept.push((shelf.add(body_of(kind % 24)), body_of(kind % 24)))
      :remove(index) => if kept.size > 0 { shelf.remove(kept.swap_remove(index % kept.size).0) }
    }

    for (id, body) in kept { expect shelf.has(id, body) }
  }
}
