// Which part of the valley the window shows.
import shading { Camera2d, Vec2, vec2 }
import ./rules/grid

// The picture goes on into the mountains, beyond the rows that the rules use.
const mountain_rows = 30

pub const scenery = Camera2d {
  top_left: vec2(0.0, F32(-mountain_rows)),
  size: vec2(F32(grid.columns), F32(grid.rows + 2 * mountain_rows)),
}

// `window` is in CSS pixels. At a zoom of 1, the scenery just covers it.
pub type Camera {
  center: Vec2 = scenery.top_left + scenery.size / 2.0,
  pub readonly zoom: F32 = 1.0,
  pub readonly window: Vec2 = vec2(1280.0, 720.0),
}

pub fn Camera.new() -> Camera { Camera {} }

pub fn Camera.pixels_per_cell(self) -> F32 {
  max(@window.x / scenery.size.x, @window.y / scenery.size.y) * @zoom
}

pub fn Camera.view(self) -> Camera2d {
  size = @window / @pixels_per_cell()
  Camera2d { top_left: @center - size / 2.0, size }
}

pub fn Camera.resize(edit self, window: Vec2) { @window = window.max(vec2(1.0, 1.0)) }
