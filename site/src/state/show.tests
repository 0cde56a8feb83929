import test_tabs { wait }
import ../page { solved_first_yard }
import ../rules/fall { Height }

data QuietSpeaker {}

QuietSpeaker is Speaker {
  fn wake(self) {}
  fn crash(self, _height: Height) {}
}

test "each landing is heard once, unless it's skipped or the sound is off"
    with test_tabs, Speaker = QuietSpeaker {} {
  set_time_limit(120s)
  desk = solved_first_yard()
  wait(10s)
  expect Speaker.crash.calls.map(call => Int(call.args.height)) == [3, 4]
  desk.tab.click("Watch again")
  desk.tab.click("Skip")
  wait(1s)
  desk.tab.click("Turn the sound off")
  desk.tab.reload()
  wait(10s)
  expect desk.tab.is_visible("Not a shed was touched.") and desk.tab.is_visible("Turn the sound on")
  expect Speaker.crash.calls.size == 2
}
