// Damages bytes as a bad line does.
import random

pub type Rate = F64 where 0.0 <= it <= 1.0, "has to be from 0 to 1"

pub type Noise { rate: Rate, rng: random.Rng }

pub fn Noise.new(rate: Rate, take rng: random.Rng) -> Noise { Noise { rate, rng } }

// Each byte has a chance of `rate` to have a bit flipped, to be lost, or to come after a stray one.
pub fn Noise.garble(edit self, bytes: [u8]) -> List<u8> {
  var heard = List<u8>()
  for byte in bytes {
    if not @rng.chance(@rate) {
      heard.push(byte)
      continue
    }

    match @rng.below(4) {
      0 => {}
      1 => heard.extend([u8(@rng.below(256)), byte])
      else => heard.push(byte ^ u8(1 << @rng.below(8)))
    }
  }

  heard
}
