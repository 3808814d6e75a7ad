// The bodies of a mixer's objects. Objects of one material usually share a body, and a body takes
// room only for the tones that it has.

import ./materials { Body, Mode, max_tones }

// Names a body on a shelf.
pub type BodyId = u32

// A body that has no users is spare, and keeps its modes' room for another with as many tones.
type Place { roughness: F32, energy: F32, first_mode: u32, tones: u8, users: u32 }

pub type Shelf {
  places: List<Place> = [],
  modes: List<Mode> = [],
  spares: [List<BodyId>; max_tones] = [[]; max_tones],  // Those with one tone come first.

  // The last body that was added with each hash. One that's been pushed out of here is kept again
  // for its next user, which costs less room than an index of them all would.
  recent: [BodyId; 256] = [0; 256],
}

pub fn Shelf.new() -> Shelf { Shelf {} }

// Keeps a body for one more object.
pub fn Shelf.add(edit self, body: Body) -> BodyId {
  hash = hash_of(body)
  known = @recent[hash]
  if @is_using(known, body) {
    @places[known].users += 1
    return known
  }

  id = @spares[body.modes.size - 1].pop() else @make_room(body.modes.size)
  edit place = @places[id]
  place = Place { ..place, roughness: body.roughness, energy: body.energy, users: 1 }
  @modes[place.first_mode..place.first_mode + body.modes.size].copy_from(body.modes)
  @recent[hash] = id
  id
}

// Notes that a body has one user fewer.
pub fn Shelf.remove(edit self, id: BodyId) {
  edit place = @places[id]
  place.users -= 1
  if place.users == 0 { @spares[place.tones - 1].push(id) }
}

pub inline fn Shelf.roughness(self, id: BodyId) -> F32 { @places[id].roughness }

pub inline fn Shelf.energy(self, id: BodyId) -> F32 { @places[id].energy }

pub fn Shelf.modes_of(self, id: BodyId) -> [Mode] {
  first = Int(@places[id].first_mode)
  @modes[first..first + @places[id].tones]
}

fn Shelf.is_using(self, id: BodyId, body: Body) -> Bool {
  place = @places.get(id) else return false
  place.users > 0
    and place.roughness == body.roughness
    and place.energy == body.energy
    and @modes_of(id) == body.modes
}

fn Shelf.make_room(edit self, tones: Size) -> BodyId {
  @places.push(Place {
    roughness: 0.0,
    energy: 0.0,
    first_mode: u32(@modes.size),
    tones: u8(tones),
    users: 0,
  })

  @modes.grow_by(tones, Mode {})
  u32(@places.size - 1)
}

fn hash_of(body: Body) -> u8 {
  var hash = body.roughness.bits() ^ body.energy.bits()
  for mode in body.modes { hash = (hash ^ mode.sine.bits()) *% 0x9e37_79b9 }
  u8(hash >> 24)
}
