// Where objects and the listener are, and how loud that makes an object in each ear.

// Why a place, a direction or the object to be placed was refused.
pub type BadPlace = coordinate | direction | unknown_object

BadPlace is Shown {
  fn text(self) -> Text {
    match self {
      :coordinate => "each coordinate must be from -100,000 to 100,000"
      :direction => "a direction must have a length from 0.5 to 2"
      :unknown_object => "the object isn't in this mixer"
    }
  }
}

pub type Coordinate = F32 where -100_000.0 <= it <= 100_000.0

// A point in the game's world, in metres.
pub type Place {
  pub readonly x: Coordinate,
  pub readonly y: Coordinate,
  pub readonly z: Coordinate,
}

Place is Equal

pub fn Place.new(x: F32, y: F32, z: F32) -> Place fails BadPlace {
  claim succeeds == (x.abs() <= 100_000.0 and y.abs() <= 100_000.0 and z.abs() <= 100_000.0)
  claim if succeeds { identical((result.x, result.y, result.z), (x, y, z)) }

  Place {
    x: Coordinate.of(x) else fail :coordinate,
    y: Coordinate.of(y) else fail :coordinate,
    z: Coordinate.of(z) else fail :coordinate,
  }
}

// This is in F64, so that the gains are right to an F32's last place or so.
data Vector { x: F64, y: F64, z: F64 }

inline fn Vector.dot(self, other: Vector) -> F64 { @x * other.x + @y * other.y + @z * other.z }

inline fn Vector.times(self, scale: F64) -> Vector {
  Vector { x: @x * scale, y: @y * scale, z: @z * scale }
}

inline fn Vector.length(self) -> F64 { @dot(self).sqrt() }

inline fn Place.vector_to(self, other: Place) -> Vector {
  Vector { x: F64(other.x) - F64(@x), y: F64(other.y) - F64(@y), z: F64(other.z) - F64(@z) }
}

// What distance leaves of a sound. It's 1 within a metre, and beyond that 1 divided by the
// distance.
internal inline fn Place.level_at(self, other: Place) -> F32 { F32(level_of(@vector_to(other))) }

inline fn level_of(offset: Vector) -> F64 {
  distance = offset.length()
  if distance > 1.0 { 1.0 / distance } else { 1.0 }
}

// No distance leaves a level of 0, so that's what marks an object as out of range.
pub inline fn is_out_of_range(level: F32) -> Bool { level == 0.0 }

pub type Direction { unit: Vector }
  claim @unit.is_short()

// The length has to be from 0.5 to 2, and is otherwise ignored.
pub fn Direction.new(x: F32, y: F32, z: F32) -> Direction fails BadPlace {
  spec square = F64(x) * F64(x) + F64(y) * F64(y) + F64(z) * F64(z)

  claim succeeds == (0.5 <= F32(square.sqrt()) <= 2.0)

  given = Vector { x, y, z }
  length = given.length()

  // It's judged as an F32, or the rounding of 1.2 and 1.6 would make them longer than 2.
  if not 0.5 <= F32(length) <= 2.0 { fail :direction }
  Direction { unit: given.times(1.0 / length) }
}

// What an object's sound is multiplied by.
pub data Gains { mono: F32 = 1.0, left: F32 = 1.0, right: F32 = 1.0 }

// The gains of an object that's out of range.
pub const silence = Gains { mono: 0.0, left: 0.0, right: 0.0 }

pub inline fn Gains.are_out_of_range(self) -> Bool { is_out_of_range(@mono) }

// An ear gets from 0.2 to 1.4 times the level.
pub spec fn Gains.are_allowed(self) -> Bool {
  0.0 <= @mono <= 1.0 and 0.0 <= @left <= 1.5 and 0.0 <= @right <= 1.5
}

// Whether a voice can head for them. If they're out of range, neither ear gets anything.
pub spec fn Gains.are_a_target(self) -> Bool { @are_allowed() and (@mono > 0.0 or self == silence) }

// The share of its power that the far ear loses, and the near one gains, for an object at one side.
const separation = 0.96

// How far the listener hears, in metres.
pub type Range = F32 where 1.0 <= it <= 100_000.0

// A range was refused.
pub data BadRange {}

BadRange is Shown {
  fn text(self) -> Text { "a range must be from 1 to 100,000" }
}

pub data Listener {
  place: Place = Place { x: 0.0, y: 0.0, z: 0.0 },
  right_ear: Direction = Direction { unit: Vector { x: 1.0, y: 0.0, z: 0.0 } },
  range: Range? = none,
}

// The distance is judged as an F32, or the rounding of 1.2 and 1.6 would put them beyond 2.
inline fn Listener.reaches(self, offset: Vector) -> Bool {
  range = @range else return true
  F32(offset.length()) <= range
}

// An object that has no place is where the listener is.
pub inline fn Listener.level_of(self, place: Place?) -> F32 {
  claim identical(result, @plain_gains(place).mono)

  offset = @place.vector_to(place else return 1.0)
  if @reaches(offset) { F32(level_of(offset)) } else { 0.0 }
}

pub fn Listener.gains_of(self, place: Place?) -> Gains {
  claim identical(result, @plain_gains(place)) and identical(result.mono, @level_of(place))
  claim result.are_a_target()
  claim if place is none { identical(result, Gains {}) }

  offset = @place.vector_to(place else return Gains {})
  if not @reaches(offset) { return silence }

  level = level_of(offset)
  toward = offset.times(level)
  prove toward.is_short()
  proof short_vectors_have_a_short_product(toward, @right_ear.unit)
  side = toward.dot(@right_ear.unit)
  Gains {
    mono: F32(level),
    left: F32(level * (1.0 - separation * side).sqrt()),
    right: F32(level * (1.0 + separation * side).sqrt()),
  }
}

// Whether a place is farther from the listener than its range.
pub spec fn Listener.is_out_of_range(self, place: Place?) -> Bool {
  there = place else return false
  range = @range else return false
  (x, y, z) =
    (F64(there.x) - F64(@place.x), F64(there.y) - F64(@place.y), F64(there.z) - F64(@place.z))
  F32((x * x + y * y + z * z).sqrt()) > range
}

// The plain version of the gains, for claims to use.
pub spec fn Listener.plain_gains(self, place: Place?) -> Gains {
  opaque

  claim if @is_out_of_range(place) {
    identical(result, silence)
  } else {
    0.000001 <= result.mono <= 1.0
  }

  if @is_out_of_range(place) { return Gains { mono: 0.0, left: 0.0, right: 0.0 } }
  there = place else return Gains { mono: 1.0, left: 1.0, right: 1.0 }
  (x, y, z) =
    (F64(there.x) - F64(@place.x), F64(there.y) - F64(@place.y), F64(there.z) - F64(@place.z))
  distance = (x * x + y * y + z * z).sqrt()
  level = if distance > 1.0 { 1.0 / distance } else { 1.0 }
  ear = @right_ear.unit
  side = x * level * ear.x + y * level * ear.y + z * level * ear.z
  Gains {
    mono: F32(level),
    left: F32(level * (1.0 - 0.96 * side).sqrt()),
    right: F32(level * (1.0 + 0.96 * side).sqrt()),
  }
}

// Whether it's no longer than 1, but for rounding.
spec fn Vector.is_short(self) -> Bool {
  @x.abs() <= 1.1 and @y.abs() <= 1.1 and @z.abs() <= 1.1 and @dot(self) <= 1.001
}

// This is why a side is from -1 to 1, and so neither ear's square root is of a negative number.
proof fn short_vectors_have_a_short_product(a: Vector, b: Vector) {
  require a.is_short(), b.is_short()

  claim a.dot(b).abs() <= 1.01
}
