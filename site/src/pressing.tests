// Which presses reach the glacier.
import test_tabs { css }
import ./looking { Viewer, open }
import ./revisiting { counts, in_the_past, notice, press }

with test_tabs

fn tool_marks(page: Viewer) -> Int { page.tab.count(css(".mark:not(.fall)")) }

test "a press on the title, the counts or the hint uses no tool, and so keeps the present" {
  set_time_limit(10m)

  page = open("/?second=280")
  press(page, "Logbook")
  page.press_middle(page.tab.bounding_box(css("h1")), has_finger: false)
  expect tool_marks(page) == 0
  press(page, "Back 10 seconds")
  expect counts(page) == ["1,280", "1,360", "2,400", "6", "113"]
  for tool in ["Warm", "Snow", "Ladder"] {
    press(page, tool)
    for target in [css("[aria-label=Packs]"), css("dd", text: "113"), css(".hint")] {
      page.press_middle(page.tab.bounding_box(target), has_finger: false)
      page.press_middle(page.tab.bounding_box(target), has_finger: true, time: 1s)
      expect notice(page) == [in_the_past] and tool_marks(page) == 0
    }
  }

  press(page, "Now")
  expect counts(page) == ["1,188", "1,340", "2,512", "1", "119"]
}
