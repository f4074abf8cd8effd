// Which glacier, and which second of it, an address opens.
import test_tabs { css }
import ./viewer { open }

with test_tabs

test "an address chooses the glacier and the second" {
  set_time_limit(10m)

  page = open("/?glacier=7&second=240")
  expect page.counts() == ["1,520", "1,320", "2,200", "3", "79"]
  expect page.tab.texts(css(".camp"))
    == ["North Depot 664", "South Depot 856", "Col Camp 740", "Dome Camp 700", "Ridge Camp 760"]
}

test "a second that's out of range opens the nearest, which is 0 or 900" {
  set_time_limit(10m)

  expect open("/?second=-5").counts() == ["1,920", "1,200", "0", "0", "0"]
  expect open("/?second=5000").counts() == ["1,644", "1,360", "7,796", "1", "410"]
}

test "an address with words for numbers opens glacier 1 at second 100" {
  set_time_limit(10m)

  expect open("/?glacier=ice&second=soon").counts() == ["1,868", "1,312", "900", "7", "25"]
}

test "a glacier beyond the last opens the last, and Another glacier leads back to the first" {
  set_time_limit(10m)

  page = open("/?glacier=2000000")
  expect page.counts() == ["1,840", "1,352", "888", "7", "21"]
  page.tab.click("Help")
  expect page.tab.attribute("Another glacier", "href") == "?glacier=1"
}
