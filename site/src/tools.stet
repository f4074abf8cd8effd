// The viewer's four tools: what each is called, and what it does to a place on the glacier.
import shading { Vec2 }
import ./logbook { Logbook }
import ./picture/air { Ring }
import ./picture/scene { Preview }
import ./rules/ladders
import ./rules/weather
import ./world { World }

pub table Tool | label: Str | hint: Str {
  look         | "Look"     | "Tap a party to follow it. Drag to move about, and scroll or pinch to zoom."
  warm         | "Warm"     | "Hold over a busy track. The hidden bridges thin, and the next party finds out."
  snow         | "Snow"     | "Hold to bring snow. It mends bridges, but buries the tracks and flags."
  ladder       | "Ladder"   | "Tap by a crack to lay a ladder, or on one to lift it. There are six."
}

// A brush goes on working for as long as it's held down.
pub fn Tool.is_brush(self) -> Bool { self is :warm | :snow }

pub fn Tool.brush(self, edit book: Logbook, place: Vec2, amount: F32) {
  match self {
    :warm => book.use_tool(:warm(place, amount))
    :snow => book.use_tool(:snow(place, amount))
    :look | :ladder => {}
  }
}

// What's drawn where the tool is aimed, to show what it would do there.
pub fn Tool.preview(self, place: Vec2, shown: World) -> Preview {
  match self {
    :look => :nothing
    :warm | :snow => :ring(Ring { center: place, radius: weather.brush_radius * 0.8 })
    :ladder => match ladders.effect_at(place, shown.trip.glacier, shown.trip.seen) {
      :lift(_) => :ring(Ring { center: place, radius: 1.0 })
      :lay(site) => :ladder(site)
      :nothing => :nothing
    }
  }
}
