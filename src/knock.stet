// The only instrument: one knock of ice on something. A knock is a handful of decaying sine waves,
// some for the cube and some for whatever it hit.
import math { tau }
import ./wav { Frame, frames_per_second }

// `ice` and `body` say how loudly the cube and the surface sound. Their rings are counted in
// cycles, so a smaller, higher cube also dies away sooner. `body_pitch` is a fraction of the
// knock's pitch, and `hardness` is how much of each overtone's strength the next one keeps.
pub table Surface | hardness: F64 | ice: F64 | ice_ring: F64 | body: F64 | body_pitch: F64
    | body_ring: F64 {
  tile       | 0.95 | 0.42 | 11.0 | 0.0  | 1.0   | 1.0
  carpet     | 0.25 | 0.12 | 5.0  | 0.95 | 0.125 | 5.0
  boards     | 0.6  | 0.25 | 6.0  | 0.65 | 0.5   | 11.0
  stairs     | 0.7  | 0.25 | 8.0  | 0.5  | 0.25  | 10.0
  door_frame | 0.55 | 0.5  | 95.0 | 0.0  | 1.0   | 1.0
  machine    | 0.75 | 0.4  | 14.0 | 1.0  | 0.06  | 4.0
  bucket     | 0.9  | 0.4  | 12.0 | 0.5  | 0.5   | 420.0
}

pub data Knock {
  at: F64,  // in seconds
  surface: Surface,
  pitch: F64,  // the cube's lowest tone, in hertz
  force: F64,
  pan: F64,   // 0 is the left ear alone, and 1 the right
  face: F64,  // from 0 to 1: where the cube is struck, which colors its overtones
}

// Neither a cube nor a floor has overtones in tune, which is why they clink and don't sing.
const ice_overtones = [1.0, 1.59, 2.14, 2.92, 3.87, 5.11, 6.63]
const body_overtones = [1.0, 2.32, 4.25]

// A higher tone would fold back as a false low one, and few people could hear it anyway.
const highest_hertz = 18_000.0

// After this many time constants a tone has fallen by 78 dB, and can stop without a click.
const time_constants = 9.0

// One decaying sine wave. `decay` is its time constant, in seconds.
data Tone { hertz: F64, level: F64, decay: F64 }

fn Knock.tones(self) -> List<Tone> {
  surface = @surface
  var tones = List<Tone>()
  for rank, ratio in ice_overtones {
    color = 0.75 + 0.25 * (tau * @face * F64(rank)).cos()
    tones.push(Tone {
      hertz: @pitch * ratio,
      level: @force * surface.ice * surface.hardness.powi(rank) * color,
      decay: surface.ice_ring / @pitch / ratio.sqrt(),
    })
  }

  body_hertz = @pitch * surface.body_pitch
  for rank, ratio in body_overtones {
    tones.push(Tone {
      hertz: body_hertz * ratio,
      level: @force * surface.body * (0.6 * surface.hardness).powi(rank),
      decay: surface.body_ring / body_hertz / ratio.sqrt(),
    })
  }

  tones.filter(tone => tone.level > 0.0 and tone.hertz < highest_hertz)
}

pub fn frames_in(seconds: F64) -> Size {
  (seconds * F64(frames_per_second)).round().to_int(low: 0, high: 1 << 32)
    else panic("a knock's time is out of range")
}

// Adds the tone to the frames. Each sample follows from the two before it, so the loop needs no
// sine or exponential.
fn Tone.add_to(self, edit frames: [Frame], pan: F64) {
  turn = tau * @hertz / F64(frames_per_second)
  fade = (-1.0 / (@decay * F64(frames_per_second))).exp()
  feedback = 2.0 * fade * turn.cos()
  left = (1.0 - pan).sqrt()
  right = pan.sqrt()
  var now = 0.0, next = @level * fade * turn.sin()
  for edit frame in frames {
    frame.left += now * left
    frame.right += now * right
    now = replace(edit next, feedback * next - fade * fade * now)
  }
}

// Plays the knocks, until the last of them has died away.
pub fn render(knocks: [Knock]) -> List<Frame> {
  var frames = List<Frame>()
  for knock in knocks {
    start = frames_in(knock.at)
    for tone in knock.tones() {
      end = start + frames_in(tone.decay * time_constants)
      frames.grow_to(end, Frame {})
      tone.add_to(edit frames[start..end], knock.pan)
    }
  }

  frames
}
