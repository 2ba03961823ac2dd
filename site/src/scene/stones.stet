// Crags, and the bones of animals that have died.
import shading { Quad, Rgba, Vec2, abs, fract, noise, rgb, saturate, sin, smoothstep, vec2 }
import ./air { Air }
import ./shapes { Collage, limb, oval }

// `quirk` is a number from 0 to 1 that makes each one different.
pub data Crag { foot: Vec2, height: F32, quirk: F32 }

pub fn Crag.quad(self) -> Quad {
  Quad {
    center: @foot - vec2(0, @height * 0.45),
    across: vec2(1.3, 0),
    down: vec2(0, @height * 0.6),
  }
}

// A crag has a face toward the sun and a face away from it, and snow settles on its top.
pub fn Crag.color_at(self, place: Vec2, air: Air) -> Rgba {
  at = (place - @foot) * vec2(1, -1)
  rise = at.y / @height
  x = at.x - (@quirk - 0.5) * 0.7 * rise
  ledges = abs(fract(rise * 2.3 + @quirk * 7 + x * 0.3) - 0.5) * 0.3
  outside = max(
    abs(x) + ledges - 1.15 * min((1 - rise) * 1.5, 1 - rise * 0.45),
    abs(at.x) * 0.2 - at.y - 0.25,
  )

  var collage = Collage { pixel: air.pixel }
  sunward = collage.cover(sin(rise * 7 + @quirk * 20) * 0.13 - x)
  stone = rgb(0.3, 0.26, 0.25) * (0.55 + saturate(rise) * 0.6 + @quirk * 0.2)
  snow = collage.cover(1.15 - air.snow_at(@foot.x) * 0.75 - rise + (noise(place * 3) - 0.5) * 0.3)
  collage.add(
    outside,
    stone.mix(rgb(0.9, 0.93, 1), snow) * rgb(0.42, 0.45, 0.6).mix(rgb(1.1, 1.05, 1), sunward),
  )
  collage.lit_by(air.light(@foot) * 1.15)
}

// `freshness` fades from 1 to 0 as the bones sink into the ground.
pub data Skeleton { foot: Vec2, scale: F32, facing: F32, freshness: F32 }

pub fn Skeleton.quad(self) -> Quad {
  Quad {
    center: @foot - vec2(0, 0.15 * @scale),
    across: vec2(@scale, 0),
    down: vec2(0, 0.25 * @scale),
  }
}

pub fn Skeleton.color_at(self, place: Vec2, air: Air) -> Rgba {
  at = (place - @foot) * vec2(@facing, -1) / @scale
  back = 0.04 + smoothstep(0.7, 0, abs(at.x)) * 0.26
  spine = max(abs(at.y - back) - 0.025, abs(at.x + 0.2) - 0.72)
  between_ribs = abs(fract((at.x + at.y * at.y) * 6.5) - 0.5) / 6.5 - 0.024
  ribs = max(max(between_ribs, abs(at.x) - 0.32), max(at.y - back, -at.y))
  skull = max(
    limb(at, vec2(0.58, 0.08), vec2(0.78, 0.04), 0.09, 0.04),
    -oval(at, vec2(0.6, 0.1), vec2(0.03, 0.03)),
  )

  var collage = Collage { pixel: air.pixel / @scale }

  // Bones are thickened a little, or a small animal's would be finer than a pixel.
  collage.add(min(min(spine, skull) - collage.pixel * 0.5, ribs), rgb(0.95, 0.9, 0.78))
  collage.lit_by(air.light(@foot).max(rgb(0.4, 0.42, 0.5))) * smoothstep(0, 0.5, @freshness)
}
