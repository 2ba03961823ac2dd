// A few pterosaurs that wheel over the sunlit north. They're only scenery.
import shading { Quad, Rgba, Vec2, abs, cos, random, rgb, sin, vec2 }
import ./air { Air }
import ./shapes { Collage, limb }

// `flap` runs from -1, with the wings down, to 1.
pub data Pterosaur { at: Vec2, span: F32, flap: F32, bank: F32 }

pub fn flock(air: Air) -> List<Pterosaur> {
  List.filled_by(6, k => {
    turn = air.clock * (0.07 + random(k) * 0.05) + F32(k) * 2.1
    height = 0.42 + random(k + 10) * 0.25 + cos(turn * 2) * 0.05
    beating = max(sin(air.clock * 0.5 + F32(k) * 1.7), 0)
    Pterosaur {
      at: vec2(66 + air.winter * 14 + sin(turn) * (22 - air.winter * 9), -air.sky_height * height),
      span: 0.95 + cos(turn) * 0.3,
      flap: 0.3 + sin(air.clock * 5 + F32(k)) * beating * 0.7,
      bank: cos(turn) * 0.3,
    }
  })
}

pub fn Pterosaur.quad(self) -> Quad { Quad.rectangle(@at, vec2(2.2, 1.4) * @span, @bank) }

pub fn Pterosaur.color_at(self, uv: Vec2, air: Air) -> Rgba {
  at = (uv - 0.5) * vec2(2.2, -1.4)
  (mirrored, wrist) = (vec2(abs(at.x), at.y), vec2(0.4, @flap * 0.28))
  wings = min(
    limb(mirrored, Vec2.zero(), wrist, 0.08, 0.06),
    limb(mirrored, wrist, vec2(1, @flap * 0.6 - 0.2), 0.06, 0.01),
  )
  beak = limb(at, vec2(0, 0.12), vec2(0.3, 0.02), 0.06, 0.01)
  var collage = Collage { pixel: air.pixel / @span }
  collage.add(min(wings, beak), rgb(0.07, 0.05, 0.09))
  collage.color
}
