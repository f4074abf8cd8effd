import test_tabs { css, open_tab }

with test_tabs

fn pressed(tab: test_tabs.BrowserTab) -> List<Text> {
  labels: List<Text> = ["Look", "Warm", "Snow", "Ladder", "Hidden bridges", "Pause", "Play", "Fast"]
  labels.filter(label => tab.attribute(label, "aria-pressed") == "true")
}

test "keys choose the tool and the pace" {
  tab = open_tab("/")
  expect pressed(tab) == ["Warm", "Play"]
  for key in ["s", "b", "p"] { tab.press(key) }
  expect pressed(tab) == ["Snow", "Hidden bridges", "Pause"]
  for key in ["d", "b", "p"] { tab.press(key) }
  expect pressed(tab) == ["Ladder", "Play"]
}

test "the key for Pause or Fast goes to that pace, or from it back to Play" {
  tab = open_tab("/")
  for (key, pace) in [("p", "Pause"), ("f", "Fast"), ("f", "Play"), ("p", "Pause"), ("p", "Play")] {
    tab.press(key)
    expect pressed(tab) == ["Warm", pace]
  }
}

test "the help explains the picture, and links to the next glacier" {
  tab = open_tab("/?glacier=7")
  tab.click("Help")
  expect tab.has_text(css("dialog"), "A red flag marks a fall.")
  expect tab.attribute("Another glacier", "href") == "?glacier=8"
  tab.click("Close")
  expect tab.count(css("dialog")) == 0
}

// Where Another glacier leads from an address, and where it then leads from there.
fn next_two_glaciers(number: Int) -> (Text?, Text?) {
  tab = open_tab("/?glacier={number}")
  tab.click("Help")
  next = tab.attribute("Another glacier", "href")
  tab.visit("/{next else panic("it has no link")}")
  tab.click("Help")
  (next, tab.attribute("Another glacier", "href"))
}

test "Another glacier leads on from one that's numbered by a date" {
  (next, after) = next_two_glaciers(20270109)
  expect next != after
}

test "Another glacier leads on from any number" (number: Int) {
  (next, after) = next_two_glaciers(number)
  expect next != after
}

test "the help says how to use a tool from the keyboard" {
  tab = open_tab("/")
  tab.press("?")
  expect tab.has_text(css("dialog"), "Enter uses the tool")
}

test "the help explains the logbook, and gives its key" {
  tab = open_tab("/")
  tab.click("Help")
  expect tab.has_text(
    css("dialog"),
    "Using a tool in the past, or pressing Try again, begins a new",
  )
  row = tab.texts(css(".shortcuts dt")).find("Logbook") else panic("it isn't listed")
  expect tab.texts(css(".shortcuts dd"))[row] == "O"
}

test "the help explains the orders, and gives their keys" {
  tab = open_tab("/")
  tab.click("Help")
  expect tab.has_text(css("dialog"), "Careful makes every party as slow to trust a track as a wary")
  for (order, key) in [("Usual", "U"), ("Careful", "C"), ("Hurry", "H")] {
    row = tab.texts(css(".shortcuts dt")).find(order) else panic("it isn't listed")
    expect tab.texts(css(".shortcuts dd"))[row] == key
  }
}

test "in a low window, the help opens at its beginning" {
  tab = open_tab("/")
  tab.resize(844, 390)
  tab.click("Help")
  expect tab.bounding_box(css("dialog h2")).y > 0.0
}
