// The bodies of a mixer's objects. Objects of one material usually share a body, and a body takes
// room only for the tones that it has.

import ./materials { Body, Mode, max_energy, max_tones }

// Names a body on a shelf.
pub type BodyId = u32

// A body that has no users is spare, and keeps its modes' room for another with as many tones.
type Shelved { roughness: F32, energy: F32, first_mode: u32, tones: u8, users: u32 }

pub type Shelf {
  bodies: List<Shelved> = [],
  modes: List<Mode> = [],
  spares: [List<BodyId>; max_tones] = [[]; max_tones],  // Those with one tone come first.

  // The last body that was added with each hash. One that's been pushed out of here is kept again
  // for its next user, which costs less room than an index of them all would.
  recent: [BodyId; 256] = [0; 256],
}
  claim every shelved in @bodies {
    1 <= shelved.tones <= max_tones
      and shelved.first_mode + shelved.tones <= @modes.size
      and 0.0 <= shelved.roughness <= 1.0
      and 0.0 <= shelved.energy <= max_energy
  }
  claim every mode in @modes { 0.0 <= mode.gain <= 1.0 }

  // No two bodies have a mode in common.
  claim every later in 0..@bodies.size {
    every id in 0..later {
      @bodies[id].first_mode + @bodies[id].tones <= @bodies[later].first_mode
    }
  }

  // A spare has no users, and is only listed once.
  claim every index, ids in @spares {
    every at, id in ids {
      id < @bodies.size
        and @bodies[id].users == 0
        and @bodies[id].tones == index + 1
        and every earlier in 0..at { ids[earlier] != id }
    }
  }

pub spec fn Shelf.users(self, id: Int) -> Int {
  if 0 <= id < @bodies.size { @bodies[id].users } else { 0 }
}

// What an object sounds like.
pub spec data Sound { roughness: F32, energy: F32, modes: List<Mode> }

pub spec fn Shelf.sound_of(self, id: Int) -> Sound? {
  claim if result is some(sound) {
    0.0 <= sound.roughness <= 1.0 and 0.0 <= sound.energy <= max_energy
  }

  if @users(id) == 0 { return none }
  shelved = @bodies[id]
  Sound {
    roughness: shelved.roughness,
    energy: shelved.energy,
    modes: @modes[shelved.first_mode..shelved.first_mode + shelved.tones],
  }
}

// One that's shared may differ in the sign of a zero, and so be equal but not identical.
pub spec fn Sound.is_of(self, body: Body) -> Bool {
  @roughness == body.roughness
    and @energy == body.energy
    and (identical(@modes, body.modes) or @modes == body.modes)
}

pub fn Shelf.new() -> Shelf {
  claim every id: BodyId { result.users(id) == 0 }

  Shelf {}
}

// Keeps a body for one more object.
pub fn Shelf.add(edit self, body: Body) -> BodyId {
  claim @sound_of(result) is some(sound) and sound.is_of(body)
  claim every id: BodyId { @users(id) == (old self).users(id) + Int(id == result) }

  // A body that's in use is never written over.
  claim every id: BodyId {
    if (old self).users(id) > 0 { identical(@sound_of(id), (old self).sound_of(id)) }
  }

  hash = hash_of(body)
  known = @recent[hash]
  if @is_using(known, body) {
    @bodies[known].users = @bodies[known].users.checked_add(1) else out_of_room()
    return known
  }

  id = @spares[body.modes.size - 1].pop() else @make_room(body.modes.size)
  edit shelved = @bodies[id]
  shelved = Shelved { ..shelved, roughness: body.roughness, energy: body.energy, users: 1 }
  @modes[shelved.first_mode..shelved.first_mode + body.modes.size].copy_from(body.modes)
  @recent[hash] = id
  id
}

// Notes that a body has one user fewer.
internal fn Shelf.remove(edit self, id: BodyId) {
  proved require @users(id) > 0

  claim every other: BodyId { @users(other) == (old self).users(other) - Int(other == id) }
  claim every other: BodyId {
    if @users(other) > 0 { identical(@sound_of(other), (old self).sound_of(other)) }
  }

  edit shelved = @bodies[id]
  shelved.users -= 1
  if shelved.users == 0 { @spares[shelved.tones - 1].push(id) }
}

internal inline fn Shelf.roughness(self, id: BodyId) -> F32 {
  proved require @users(id) > 0

  claim @sound_of(id) is some(sound) and identical(result, sound.roughness)

  @bodies[id].roughness
}

internal inline fn Shelf.energy(self, id: BodyId) -> F32 {
  proved require @users(id) > 0

  claim @sound_of(id) is some(sound) and identical(result, sound.energy)

  @bodies[id].energy
}

internal fn Shelf.modes_of(self, id: BodyId) -> [Mode] {
  proved require @users(id) > 0

  claim @sound_of(id) is some(sound) and identical(result, sound.modes)

  first = Int(@bodies[id].first_mode)
  @modes[first..first + @bodies[id].tones]
}

fn Shelf.is_using(self, id: BodyId, body: Body) -> Bool {
  shelved = @bodies.get(id) else return false
  shelved.users > 0
    and shelved.roughness == body.roughness
    and shelved.energy == body.energy
    and @modes_of(id) == body.modes
}

fn Shelf.make_room(edit self, tones: Size) -> BodyId {
  require 1 <= tones <= max_tones

  id = u32.of(@bodies.size) else out_of_room()
  first_mode = u32.of(@modes.size) else out_of_room()
  @bodies.push(Shelved { roughness: 0.0, energy: 0.0, first_mode, tones: u8(tones), users: 0 })
  @modes.grow_by(tones, Mode {})
  id
}

// It takes over 50 GB to get here.
pub fn out_of_room() -> never {
  panic("a mixer has room for 2^32 objects, and as many tones and voices")
}

fn hash_of(body: Body) -> u8 {
  var hash = body.roughness.bits() ^ body.energy.bits()
  for mode in body.modes { hash = (hash ^ mode.sine.bits()) *% 0x9e37_79b9 }
  u8(hash >> 24)
}
