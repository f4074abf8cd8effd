// Each shape gives the distance from a point to its outline, which is negative inside it.
import shading { Rgb, Rgba, Vec2, saturate }

pub fn circle(point: Vec2, center: Vec2, radius: F32) -> F32 { (point - center).length() - radius }

pub fn segment(point: Vec2, from: Vec2, to: Vec2, radius: F32) -> F32 {
  along = saturate((point - from).dot(to - from) / max((to - from).length_squared(), 0.000001))
  circle(point, from.mix(to, along), radius)
}

pub fn box(point: Vec2, center: Vec2, half_size: Vec2) -> F32 {
  beyond = (point - center).abs() - half_size
  beyond.max(Vec2.zero()).length() + min(max(beyond.x, beyond.y), 0.0)
}

// Paints a color over a premultiplied one.
pub fn over(below: Rgba, color: Rgb, coverage: F32) -> Rgba { below.mix(color.opaque(), coverage) }
