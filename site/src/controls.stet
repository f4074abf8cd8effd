// What the viewer has chosen in the toolbar: the tool, the pace, and whether hidden bridges show.
import browser
import ./tools { Tool }

pub table Pace | label: Str | speed: F32 {
  paused       | "Pause"    | 0.0
  playing      | "Play"     | 1.0
  fast         | "Fast"     | 4.0
}

pub var tool = Tool.warm
pub var pace = if prefers_stillness() { Pace.paused } else { :playing }
pub var shows_bridges = false

fn prefers_stillness() -> Bool {
  window.match_media("(prefers-reduced-motion: reduce)").matches
}

pub fn set_tool(chosen: Tool) { @tool = chosen }
pub fn toggle_bridges() { @shows_bridges = not @shows_bridges }
pub fn set_pace(chosen: Pace) { @pace = chosen }
