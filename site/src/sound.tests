import test_tabs { open_tab }
import ./player { haul }

with test_tabs

test "the sound stays off after a reload" {
  tab = open_tab("/")
  expect tab.attribute("Sound", "aria-pressed") == "true"
  tab.click("Sound")
  tab.reload()
  expect tab.attribute("Sound", "aria-pressed") == "false"
}

test "a crossing with every kind of sound runs to its end" {
  set_time_limit(2m)
  tab = open_tab("/")
  tab.set_frame_rate(10)
  haul(tab, 1s)
  test_tabs.wait(4s)
  haul(tab, 8s)
  expect tab.is_visible("Try again")
}
