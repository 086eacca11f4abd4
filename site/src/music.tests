import test_tabs { css, open_tab, wait }

import ./helpers { work_out }

test "the music is off until it's asked for, and the dance goes on with it" with test_tabs {
  tab = open_tab("/")
  tab.set_frame_rate(5)
  expect tab.attribute("Music", "aria-pressed") == "false"
  tab.click("Music")
  work_out(tab, 0, "Long corners", "forward")
  tab.click("Dance figure 1")
  wait(5s)
  expect tab.attribute("Music", "aria-pressed") == "true"
    and tab.texts(css(".caption")) == ["After 1"]
}
