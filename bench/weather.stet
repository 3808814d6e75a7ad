// A large house in a storm, as a game's physics would move it. About 300 of its 2000 objects are
// moving at a time, but that's nearer 40 in a lull and 480 in a gust.
import creaks { Material, Place, Tone }
import random { Rng }

pub const object_count = 2000
pub const frames_a_second = 60

pub data Motion { speed: F32 = 0.0, pressure: F32 = 0.0 }

// One movement of one object, which swells and dies away.
type Creak { object: Size, frames: Int, top_speed: F32, pressure: F32, frame: Int = 0 }

pub type Storm {
  pub readonly motions: List<Motion>,  // By object.
  rng: Rng,
  creaks: List<Creak> = [],
  resting: List<Size>,
  frame: Int = 0,
}

pub fn Storm.new() -> Storm {
  Storm {
    motions: List.filled(object_count, Motion {}),
    rng: random.new(1),
    resting: List.filled_by(object_count, object => object),
  }
}

fn Storm.between(edit self, low: F64, high: F64) -> F32 { F32(low + (high - low) * @rng.float()) }

// Half of the objects are of a stock material, and each of the rest has its own.
pub fn Storm.next_material(edit self) -> Material {
  match @rng.below(6) {
    0 => creaks.door
    1 => creaks.floorboard
    2 => creaks.rope
    else => {
      tones = List.filled_by(1 + @rng.below(6), index => Tone {
        hertz: @between(80.0, 600.0) * F32(1 + index),
        decay: @between(0.03, 0.4) / F32(1 + index),
        gain: @between(0.02, 0.08),
      })

      Material { roughness: @between(0.0, 1.0), tones }
    }
  }
}

// The creaks that begin in a frame, on average, for each eight seconds of the wind's cycle.
const winds = [2.4, 3.7, 2.4, 0.3, 2.0, 3.7, 3.2, 2.4, 0.3, 2.6]

// Works out every object's motion for the next frame.
pub fn Storm.advance(edit self) {
  wind = winds[@frame / (8 * frames_a_second) % winds.size]
  @frame += 1
  for _ in 0..4 {
    if @rng.chance(wind / 4.0) { @begin_creak() }
  }

  for edit creak in @creaks {
    creak.frame += 1
    progress = F32(creak.frame) / F32(creak.frames)
    swell = 4.0 * progress * (1.0 - progress)
    @motions[creak.object] = Motion {
      speed: creak.top_speed * swell,
      pressure: creak.pressure * (0.8 + 0.2 * swell),
    }

    if creak.frame == creak.frames { @resting.push(creak.object) }
  }

  @creaks.retain(creak => creak.frame < creak.frames)
}

// One creak in ten is flung, and the rest are eased.
fn Storm.begin_creak(edit self) {
  speed = if @rng.chance(0.1) { @between(0.5, 1.0) } else { @between(0.02, 0.25) }
  object = @resting.swap_remove(@rng.below(@resting.size))
  @creaks.push(Creak {
    object,
    frames: @rng.between(frames_a_second / 3, 4 * frames_a_second),
    top_speed: if @rng.chance(0.5) { speed } else { -speed },
    pressure: @between(0.3, 1.0),
  })
}

// The house is 40 metres square and has four floors. Each object has a spot in it, and sways there.
pub fn place_of(object: Int, frame: Int) -> Place {
  sway = F32(((frame + object) % 100 - 50).abs()) / 500.0
  (x, z) = (F32(object * 37 % 400) / 10.0 - 20.0, F32(object * 91 % 401) / 10.0 - 20.0)
  Place(x + sway, 3.0 * F32(object % 4), z)
}

// The player walks in a circle on the ground floor, at 1.5 metres a second, facing ahead. This
// returns the player's place, and the direction of their right ear.
pub fn player_at(frame: Int) -> ([F32; 3], [F32; 3]) {
  angle = F32(frame) / F32(frames_a_second) * 0.15
  ([10.0 * angle.cos(), 1.7, 10.0 * angle.sin()], [angle.cos(), 0.0, angle.sin()])
}
