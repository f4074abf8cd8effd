// The blue openings, and the faint sag in the snow over a bridge that's thin.
import gpu
import graphics { RenderPass }
import shading { Quad, Rgb, Rgba, Vec2, abs, mix, noise, rgb, saturate, sin, smoothstep, vec2 }
import ../rules/cracks { Section, Span }
import ../rules/ice { Bridge, Ice }
import ./ground
import ./light { Light }

const rim_ice = rgb(0.5, 0.86, 0.98)
const wall_ice = rgb(0.03, 0.42, 0.85)
const deep_ice = rgb(0.002, 0.025, 0.16)

const strong_color = rgb(0.0, 0.42, 0.36)
const worn_color = rgb(0.95, 0.55, 0.0)
const weak_color = rgb(0.85, 0.0, 0.06)

// The ice keeps a little light of its own after dark, so that the openings can still be seen.
const night_glow = rgb(0.1, 0.3, 0.36)

// Edge.reach is never more than this many half widths.
const farthest_reach: F32 = 1.36

// `gapes` has how far open each span is drawn, from 0 to 1. It trails the rules, so that a bridge
// is seen to fall in.
pub type Crevasses { gapes: List<F32> }

pub fn Crevasses.new(glacier: Ice) -> Crevasses {
  Crevasses { gapes: glacier.bridges.map(gape_of) }
}

fn gape_of(bridge: Bridge) -> F32 {
  if bridge.thickness > 0 { 0.0 } else { 0.35 + 0.65 * saturate(F32(bridge.thickness) / -2500.0) }
}

pub fn Crevasses.follow(edit self, glacier: Ice, seconds: F32) {
  for k, bridge in glacier.bridges {
    @gapes[k] = mix(@gapes[k], gape_of(bridge), saturate(seconds * 4.0))
  }
}

// One row of a crack, as it's drawn. `color` and `gape` tell of its own bridge, while an edge is
// shared with the next row. `strength` runs from 0 to 1.
pub data Slice { top: Edge, bottom: Edge, color: Rgb, gape: F32 }
pub data Edge { middle: Vec2, half_width: F32, gape: F32, strength: F32 }

pub fn Crevasses.slices(self, glacier: Ice) -> List<Slice> {
  List.filled_by(glacier.spans.size, span => slice_of(glacier, span, k => @gapes[k]))
}

fn slice_of(glacier: Ice, span: Int, gape: fn(Int) -> F32) -> Slice {
  Slice {
    top: edge_of(glacier, span - 1, glacier.spans[span].top, gape),
    bottom: edge_of(glacier, span, glacier.spans[span].bottom, gape),
    color: color_of(glacier.bridges[span]),
    gape: gape(span),
  }
}

// The x of a span's west lip, whose `side` is -1, or of its east one, as it's drawn once the bridge
// has finished falling in.
pub fn lip(glacier: Ice, span: Int, y: F32, side: F32) -> F32 {
  edge = slice_of(glacier, span, k => gape_of(glacier.bridges[k])).edge_at(vec2(0.0, y))
  edge.middle.x + side * edge.reach(y, side)
}

// Whether a place in a span's row is between its lips, or less than `margin` beyond one.
pub fn is_within(glacier: Ice, span: Int, place: Vec2, margin: F32) -> Bool {
  Span { top, bottom, .. } = glacier.spans[span]
  offset = place.x - mix(top.middle.x, bottom.middle.x, place.y - top.middle.y)

  // Most places are out of reach however the lip has broken, which is much quicker to tell.
  widest = max(drawn_half_width(top), drawn_half_width(bottom)) * farthest_reach
  if abs(offset) > widest + margin { return false }
  side = shading.sign(offset)
  (place.x - lip(glacier, span, place.y, side)) * side < margin
}

fn drawn_half_width(section: Section) -> F32 { section.half_width * 0.85 + 0.2 }

fn color_of(bridge: Bridge) -> Rgb {
  if bridge.thickness < ice.sound { return weak_color }
  worn_color.mix(strong_color, smoothstep(0.35, 0.7, F32(bridge.thickness) / F32(ice.thickest)))
}

// The edge between span `north` and the next. An opening narrows over its last two rows, and never
// reaches into a row that can be walked on.
fn edge_of(glacier: Ice, north: Int, section: Section, gape: fn(Int) -> F32) -> Edge {
  (middle, half_width) = (section.middle, drawn_half_width(section))
  if not glacier.are_joined(north, north + 1) {
    return Edge { middle, half_width, gape: 0.0, strength: 1.0 }
  }

  near = min(gape(north), gape(north + 1))
  far = min(gape(max(north - 1, 0)), gape(min(north + 2, glacier.spans.size - 1)))
  thickness =
    max(glacier.bridges[north].thickness, 0) + max(glacier.bridges[north + 1].thickness, 0)
  Edge {
    middle,
    half_width,
    gape: near * (0.62 + 0.38 * far),
    strength: F32(thickness) / F32(2 * ice.thickest),
  }
}

pub fn dent(edit pass: RenderPass, slices: gpu.Buffer<Slice>) {
  pass.draw_quads(
    slices,
    :sum,
    slice => slice.quad(),
    (pixel, slice) => ground.sag(slice.sag_at(pixel.position_2d())),
  )
}

pub fn draw(edit pass: RenderPass, slices: gpu.Buffer<Slice>, light: Light) {
  pass.draw_quads(
    slices,
    :alpha,
    slice => slice.quad(),
    (pixel, slice) => slice.opening_at(pixel.position_2d(), light),
  )
}

// Shows the viewer what no climber can see: each covered crack, colored by how much its bridge has
// left.
pub fn reveal_bridges(edit pass: RenderPass, slices: gpu.Buffer<Slice>, light: Light) {
  pass.draw_quads(
    slices,
    :alpha,
    slice => slice.quad(),
    (pixel, slice) => slice.bridge_at(pixel.position_2d(), light),
  )
}

fn Slice.bridge_at(self, place: Vec2, light: Light) -> Rgba {
  edge = @edge_at(place)
  outside = abs(place.x - edge.middle.x) - edge.half_width
  opacity = mix(0.55, 0.95, smoothstep(-light.pixel * 2.5, -light.pixel, outside))
  @color.with_alpha(light.coverage(outside) * opacity * saturate(1.0 - edge.gape * 2.5))
}

fn Slice.quad(self) -> Quad {
  Quad {
    center: @top.middle.mix(@bottom.middle, 0.5),
    across: vec2(max(@top.half_width, @bottom.half_width) + 1.2, 0.0),
    down: (@bottom.middle - @top.middle) / 2.0,
  }
}

fn Slice.edge_at(self, place: Vec2) -> Edge {
  down = place.y - @top.middle.y

  // An open row has a slit of its own, even if both of its edges are shut.
  slit = @gape * 1.4 * down * (1.0 - down)
  Edge {
    middle: @top.middle.mix(@bottom.middle, down),
    half_width: mix(@top.half_width, @bottom.half_width, down),
    gape: max(mix(@top.gape, @bottom.gape, down), slit),
    strength: mix(@top.strength, @bottom.strength, down),
  }
}

// How far the snow has sunk here.
fn Slice.sag_at(self, place: Vec2) -> F32 {
  edge = @edge_at(place)
  trough = smoothstep(edge.half_width + 1.0, edge.half_width * 0.2, abs(place.x - edge.middle.x))
  trough * saturate(1.0 - edge.strength).powi(2) * smoothstep(0.2, 0.7, edge.half_width)
}

// How far it is from the middle to the west lip, whose `side` is -1, or to the east one. The two
// break differently.
fn Edge.reach(self, y: F32, side: F32) -> F32 {
  along = vec2(y, @middle.x * 0.2 + side * 9.0)
  broken = noise(along * 0.9) * 0.4 + noise(along * 3.1) * 0.16 + noise(along * 9.0) * 0.05
  @half_width * @gape * (0.75 + broken)
}

fn Slice.opening_at(self, place: Vec2, light: Light) -> Rgba? {
  edge = @edge_at(place)
  if edge.gape < 0.01 { return none }

  // The dark bottom is nearer to the lip that's in shade.
  offset = place.x - edge.middle.x
  reach = edge.reach(place.y, shading.sign(offset))
  bottom = light.toward_sun.x * 0.3 * edge.half_width * edge.gape * 0.7
  depth = if offset > bottom {
    (reach - offset) / (reach - bottom)
  } else {
    (reach + offset) / (reach + bottom)
  }

  is_sunlit = (offset - bottom) * light.toward_sun.x < 0.0
  color = wall_color(place, saturate(depth) * saturate(0.35 + reach * 0.75), is_sunlit, light)
  color.with_alpha(light.coverage(abs(offset) - reach) * saturate(edge.gape * 12.0))
}

// Ice is bluer the further light has gone through it. Its walls are fluted, and banded by the
// years.
fn wall_color(place: Vec2, depth: F32, is_sunlit: Bool, light: Light) -> Rgb {
  flutes = noise(vec2(place.y * 4.5, depth * 1.5 + place.x * 0.3)) - 0.5
  bands = sin(depth * 34.0 + flutes * 4.0) * 0.025 * light.resolves(0.12)
  down = depth + flutes * 0.2 * light.resolves(0.25) + bands
  color =
    rim_ice.mix(wall_ice, smoothstep(-0.05, 0.42, down)).mix(deep_ice, smoothstep(0.3, 1.0, down))
  color * (
    night_glow * light.night + light.sky * 0.5
      + light.on_level() * (if is_sunlit { 0.75 } else { 0.3 })
  )
}
