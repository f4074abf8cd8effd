// What the viewer has asked of the world since the last frame. That may be a while ago, if the page
// is waiting for a GPU.
import shading { Vec2 }
import ./logbook { Logbook }
import ./rules/navigator { Order }
import ./tools { Tool }
import ./viewpoint

pub type Request =
  | tap(tool: Tool, place: Vec2)
  | order(Order)
  | go_to(second: Int)
  | go_to_present
  | try_again

fn Request.is_journey(self) -> Bool { self is :go_to(_) | :go_to_present }

var waiting: List<Request> = []

pub fn add(request: Request) {
  // Each journey takes a moment, so of several in a row only the last is made.
  if request.is_journey() and @waiting.last() is some(last) and last.is_journey() {
    _ = @waiting.pop()
  }

  @waiting.push(request)
}

// Does each in its turn. Returns whether the world has gone to another time.
pub fn carry_out(edit book: Logbook) -> Bool {
  asked = replace(edit @waiting, [])
  for request in asked {
    match request {
      :tap(:look, place) => viewpoint.follow(book.shown.party_near(place))
      :tap(:ladder, place) => book.use_tool(:ladder(place))
      :tap(tool, place) => tool.brush(edit book, place, 0.8)
      :order(given) => book.use_tool(:order(given))
      :go_to(second) => book.go_to(second)
      :go_to_present => book.go_to_present()
      :try_again => book.try_again()
    }
  }

  asked.any(Request.is_journey)
}
