import test_tabs { css, open_blank_tab, wait }
import ../page { Desk }

with test_tabs

fn unfinished(desk: Desk) -> List<Text> { desk.tab.texts(css(".unfinished .tile")) }

test "a fresh yard that has been begun can be found again in Yards" {
  large = page.open_in(open_blank_tab(), "large-7")
  large.tab.click("Yards")
  expect not large.tab.is_visible("Unfinished")
  large.tab.click("Close")
  large.drag("E6", "J6")
  large.tab.visit("/?yard=2")
  large.tab.reload()
  large.tab.click("Yards")
  expect large.tab.is_visible("Unfinished")
  expect unfinished(large) == ["Large yard no. 7 1 of 6 chimneys laid"]
  large.tab.click("Large yard no. 7, 1 of 6 chimneys laid")
  wait(1s)
  expect large.tab.is_visible("Lift the 5, which lies east from E6") and large.base("E6") == 5
}
