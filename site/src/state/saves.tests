// A save outlasts a reload and a new version. Tabs, damage and full storage have files beside this.
import test_tabs { css, open_tab, wait }
import ../page { Desk, first_yard, open_in, solved_first_yard }
import ../stored { first_notebook, tab_with_save }

with test_tabs

test "each yard's plan outlasts a reload, and a fixed chimney is still fixed" {
  desk = first_yard()
  desk.take_hint()
  desk.drag("E3", "B3")
  desk.tab.visit("/?yard=2")
  expect desk.rack() == ["3", "4", "5"]
  desk.tab.visit("/?yard=1")
  expect desk.tab.is_visible("The 4, fixed west from E4")
  desk.tab.click("Lift the 3, which lies west from E3")
  desk.tab.click("Undo")
  desk.tab.reload()
  expect desk.rack() == ["3E3←", "4E4←"]
}

test "the page opens at the yard that was open last" {
  open_tab("/?yard=7").close()
  desk = Desk(open_tab("/"), "7")
  expect desk.title() == "7. Tilers’ Field" and desk.tab.address() == "/?yard=7"
}

test "a solved yard stays ticked off after it's started over" {
  desk = solved_first_yard()
  desk.tab.click("Start over")
  desk.tab.reload()
  expect desk.rack() == ["3", "4"]
  desk.tab.click("Yards")
  expect desk.tab.count(css(".solved")) == 1 and desk.tab.is_visible("1. Potter’s Corner, solved")
}

test "a save from the first version still opens in its own yards, and can be finished" {
  desk = Desk(tab_with_save(first_notebook), "2027-01-08")
  desk.tab.store(:local, "chimneys.bookmark", `"2027-01-08"`)
  desk.tab.visit("/")
  wait(1s)
  expect desk.rack() == ["3B2↓", "4G2←", "5A8↑", "6C8↑", "7"]
  desk.drag("H5", "A5")
  expect desk.tab.is_visible("Solved. Stand well back!")
  desk.tab.visit("/?yard=1")
  expect desk.tab.is_visible("Lift the 3, which lies west from E3")
  expect desk.tab.is_visible("The 4, fixed west from E4")
  desk.tab.click("Yards")
  expect desk.tab.count(css(".solved")) == 1 and desk.tab.is_visible("2. Claypit Lane, solved")
}

test "a save from the first version has its counts, and its yards follow those changed since" {
  tab = tab_with_save(first_notebook)
  open_in(tab, "2027-03-01").take_hint()
  tab.click("Yards")
  expect tab.count(css(".unfinished .tile")) == 1
  expect tab.texts(css(".tile"))[..4] == [
    "Daily yard, 2027-01-08 4 of 5 chimneys laid",
    "1. Potter’s Corner 2 of 2 chimneys laid",
    "2. Claypit Lane Solved",
    "3. Marl End 3 chimneys",
  ]
  expect tab.texts("Today’s yard, 1 of 5 chimneys laid") == ["Today’s yard 1 of 5 chimneys laid"]
  open_in(tab, "large-7").drag("E6", "J6")
  open_in(tab, "2027-01-08").tab.click("Yards")
  expect tab.texts(css(".unfinished small")) == ["1 of 6 chimneys laid", "4 of 5 chimneys laid"]
}
