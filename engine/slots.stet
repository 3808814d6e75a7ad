// What a mixer keeps for each of its objects, with a voice or without. An object has a slot, which
// is its position in several lists, so that a call loads only the parts that it needs.

import ./friction { Contact, Motion, Pace }
import ./materials { Body }
import ./places { Place }
import ./shelves { BodyId, Shelf, Sound }
import ./tremors { Time, Tremor }

// Names a door, a board or a rope. Use it only with the Mixer that it came from.
pub type Object { internal readonly slot: u32, generation: u32 }
  claim @generation % 2 == 1

Object is Equal

// This fills room that will be written over before it's read.
pub const any_object: Object = Object { slot: 0, generation: 1 }

// Who is in a slot, and which voice it has. The generation is odd while the slot has an object, and
// goes up each time that one comes or goes, so that a removed object is never taken for a later
// one.
pub data Tag { generation: u32, voice: u32? = none }

// While the object has no voice, `contact` is its surfaces as they were at `kept_at`.
pub data Entry { body: BodyId, contact: Contact, kept_at: Time = 0 }

pub type Slots {
  pub readonly tags: List<Tag> = [],
  pub readonly entries: List<Entry> = [],
  pub readonly tremors: List<Tremor> = [],
  pub readonly places: List<Place?> = [],
  pub readonly shelf: Shelf,
  bodies: ProofOnly<List<BodyId?>> = proof_only([]),  // Each slot's, if it has an object.
  spares: List<u32> = [],
  objects_added: u32 = 0,  // It only makes seeds, so it may wrap.
}
  // A spare slot has no object, and is only listed once.
  claim every slot in @spares { slot < @tags.size and @tags[slot].generation % 2 == 0 }
  claim every slot in @spares { @spares.count(other => other == slot) == 1 }

  // Each slot is in all of the lists, and the shelf knows how many objects have each body.
  claim @entries.size == @tags.size and @tremors.size == @tags.size and @bodies.size == @tags.size
  claim @places.size == @tags.size
  claim every slot, tag in @tags {
    @bodies[slot] == if tag.generation % 2 == 1 { some(@entries[slot].body) } else { none }
  }
  claim every id: BodyId { @shelf.users(id) == @bodies.count(body => body == id) }
  claim every slot, tag in @tags {
    tag.generation % 2 == 0 or @shelf.users(@entries[slot].body) > 0
  }

pub fn Slots.new() -> Slots {
  claim result.tags.is_empty()

  Slots { shelf: Shelf() }
}

// Returns none if the object isn't in a slot.
pub inline fn Slots.tag_of(self, object: Object) -> Tag? {
  tag = try @tags.get(object.slot)
  if tag.generation == object.generation { tag } else { none }
}

pub spec fn Slots.sound_of(self, object: Object) -> Sound? {
  _ = try @tag_of(object)
  @shelf.sound_of((try @entries.get(object.slot)).body)
}

pub spec fn Slots.differ_only_in_places(self, before: Slots) -> Bool {
  identical(self, Slots { ..before, places: @places })
}

// Whether nothing has changed but one object's tremor and the surfaces that it keeps.
pub spec fn Slots.differ_only_at(self, slot: Int, before: Slots) -> Bool {
  identical(self, Slots { ..before, entries: @entries, tremors: @tremors })
    and every other in 0..@tags.size {
      if other == slot {
        @entries[slot].body == before.entries[slot].body
      } else {
        identical(@entries[other], before.entries[other])
          and identical(@tremors[other], before.tremors[other])
      }
    }
}

// Whether each other object is there just if it was, with the same voice and sound.
pub spec fn Slots.keep_all_but(self, object: Object, before: Slots) -> Bool {
  every other: Object {
    other == object
      or (@tag_of(other) == before.tag_of(other)
        and identical(@sound_of(other), before.sound_of(other)))
  }
}

// Adds an object, at rest and with no place or voice.
pub inline fn Slots.add(edit self, body: Body) -> Object {
  claim (old self).tag_of(result) is none and @tag_of(result) is some(tag) and tag.voice is none
  claim @sound_of(result) is some(sound) and sound.is_of(body)
  claim @keep_all_but(result, old self)

  id = @shelf.add(body)
  spare = @spares.pop()
  slot = spare else (u32.of(@tags.size) else shelves.out_of_room())
  generation = if spare is none { u32(1) } else { @tags[slot].generation + 1 }

  // Each object has its own seed, so that two doors of one material don't creak in unison.
  @objects_added +%= 1
  seed = @objects_added *% 0x9e37_79b9

  put(edit @tags, spare, Tag { generation })
  put(edit @entries, spare, Entry { body: id, contact: Contact(seed) })
  put(edit @tremors, spare, Tremor(seed))
  put(edit @places, spare, none)
  @bodies =
    proof_only(if spare is none { @bodies + [some(id)] } else { @bodies.with_item_at(slot, id) },)

  Object { slot, generation }
}

// Puts an item in a list's spare slot, or else in a new one at its end.
inline fn put<T: Plain>(edit list: List<T>, spare: u32?, item: T) {
  if spare is some(slot) { list[slot] = item } else { list.push(item) }
}

internal inline fn Slots.remove(edit self, object: Object) {
  proved require @tag_of(object) is not none

  claim @tag_of(object) is none and @keep_all_but(object, old self)

  @shelf.remove(@entries[object.slot].body)
  @bodies = proof_only(@bodies.with_item_at(object.slot, none))

  // A slot that has used up its generations is never used again.
  next = object.generation.checked_add(1)
  @tags[object.slot] = Tag { generation: next else 0 }
  if next is not none { @spares.push(object.slot) }
}

internal inline fn Slots.place(edit self, object: Object, place: Place?) {
  proved require @tag_of(object) is not none

  @places[object.slot] = place
}

internal inline fn Slots.set_voice(edit self, object: Object, voice: u32?) {
  proved require @tag_of(object) is not none

  @tags[object.slot].voice = voice
}

// Keeps the surfaces of an object that's losing its voice.
internal inline fn Slots.keep(edit self, object: Object, contact: Contact, now: Time) {
  proved require @tag_of(object) is not none

  @entries[object.slot].contact = contact
  @entries[object.slot].kept_at = now
}

// Follows the last motion of an object that has no voice up to now, and returns its surfaces.
internal inline fn Slots.run_unheard(edit self, object: Object, now: Time) -> Contact {
  proved require @tag_of(object) is not none and @entries[object.slot].kept_at <= now

  edit entry = @entries[object.slot]
  entry.contact.run(now - entry.kept_at, @shelf.roughness(entry.body))
  entry.kept_at = now
  entry.contact
}

// Sets the motion of an object that has no voice.
internal inline fn Slots.move_unheard(edit self, object: Object, motion: Motion, pace: Pace) {
  proved require @tag_of(object) is not none

  edit entry = @entries[object.slot]
  entry.contact.move(motion, @shelf.roughness(entry.body), pace)
}

// Ends an object's last motion, which has brought its surfaces to `contact`, and begins a new one.
internal inline fn Slots.follow_tremor(
  edit self,
  object: Object,
  contact: Contact,
  motion: Motion,
  now: Time,
) {
  proved require @tag_of(object) is not none and @tremors[object.slot].until <= now

  edit tremor = @tremors[object.slot]
  tremor.stop(now, contact)
  if not motion.is_rest() { tremor.start(motion.speed) }
}
