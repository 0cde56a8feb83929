import test_tabs { css, open_blank_tab, wait }
import ../page { Desk, Pointer, choose_in, first_yard, open_in }

with test_tabs

test "a double click on a tile in Yards opens its yard and lifts nothing, but a separate one lifts" {
  set_time_limit(120s)
  pointer = each(Pointer.all)
  eleventh = open_in(open_blank_tab(), "11")
  tab = eleventh.tab
  eleventh.drag("H7", "E7")
  base = eleventh.over("H7")
  choose_in(tab, 1).tab.click("Yards")
  eleventh.press_at(pointer, base, is_double: true)
  expect eleventh.title() == "11. Fletton Sidings" and eleventh.rack()[0] == "3H7←"
  expect open_in(open_blank_tab(), "11").rack()[0] == "3H7←"
  wait(1s)
  eleventh.press_at(pointer, base)
  expect eleventh.message() == "The 3 is off the map again."
}

test "a double click on the last Rule them out shows the conclusion, and a separate one fixes it" {
  pointer = each(Pointer.all)
  desk = first_yard()
  desk.tab.click("Hint")
  for _ in 0..3 { desk.tab.click("Rule them out") }
  wait(1s)
  desk.press_at(pointer, desk.across("Rule them out"), is_double: true)
  expect desk.tab.texts(css(".argument"))
    == ["Only one placement is left. The 4 fell west from E4."]
  expect desk.tab.stored(:local, "chimneys.notebook") is none
  wait(1s)
  desk.press_at(pointer, desk.across("Fix it there"))
  expect desk.rack() == ["3", "4E4←"]
}
