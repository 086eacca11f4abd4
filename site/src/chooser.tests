import test_tabs { css, open_tab }

import ./helpers { choose, read_column, solve_first_dance, speech, work_forward }

with test_tabs

test "each dance has its own address, sheet and history" {
  tab = open_tab("/")
  choose(tab, 0, "Half star")
  tab.click("Programme")
  tab.click("The Wedding, dance 3")
  expect tab.address().ends_with("?evening=wedding&dance=3")
    and read_column(tab, 0) == "AM CI DK FR"
  expect tab.is_visible("Figure 1: choose") and tab.is_disabled("Undo")
  tab.back()
  expect tab.is_visible("Figure 1: Half star")
}

test "a solved dance leads to the next, and keeps its tick when it's wiped" {
  tab = open_tab("/")
  solve_first_dance(tab)
  tab.click("Next dance")
  expect tab.is_visible("The Kitchen, dance 2") and tab.texts(css(".caption")) == ["Start"]
  tab.back()
  tab.click("Start over")
  tab.click("Programme")
  expect tab.is_visible("1 of 48 cards recovered")
    and tab.is_visible("The Kitchen, dance 1, solved")
}

test "an evening's last dance leads to the next evening" {
  tab = open_tab("/?evening=kitchen&dance=12")
  work_forward(tab, ["Under the arch", "Strip the willow", "Half reel"])
  choose(tab, 3, "Cast off")
  tab.click("Next dance")
  expect tab.is_visible("The Village Hall, dance 1")
}

test "the programme's last dance leads nowhere" {
  set_time_limit(120s)
  tab = open_tab("/?evening=hogmanay&dance=12")
  work_forward(tab, ["Petronella", "Long corners", "Circle left", "Petronella", "Half reel"])
  choose(tab, 5, "Long corners")
  expect speech(tab).headline == "That’s my card! Take your partners for The Minister’s Return."
  expect not tab.is_visible("Next dance") and not tab.is_visible("Hint")
}

test "an address that names no dance opens the one that was last worked on" {
  tab = open_tab("/?evening=hall&dance=2")
  tab.press_in(css("#cell-1-0"), "m")
  later = open_tab(each("/", "/?evening=hall&dance=13", "/?evening=disco&dance=1"))
  expect later.is_visible("The Village Hall, dance 2") and read_column(later, 1) == "M. .. .."
}

test "going Back to a smaller set closes the dancers' menu" {
  tab = open_tab("/")
  tab.click("Programme")
  tab.click("The Wedding, dance 1")
  place = each(0, 7)
  tab.click(css("#cell-1-{place}"))
  expect tab.count(test_tabs.role(:menuitem)) == 8
  tab.back()
  expect tab.count(test_tabs.role(:menuitem)) == 0
}

test "a menu that was open in a longer dance doesn't come back with Forward" {
  tab = open_tab("/")
  tab.click("Programme")
  tab.click("Hogmanay, dance 1")
  tab.click(css("#cell-5-0"))
  tab.back()
  tab.forward()
  expect tab.is_visible("Hogmanay, dance 1") and tab.count(test_tabs.role(:menuitem)) == 0
}

test "whatever was open on the card, it stays closed once the dance has changed" {
  set_time_limit(120s)
  tab = open_tab("/")
  tab.click("Programme")
  tab.click("Hogmanay, dance 1")
  squares = List.filled_by(5, it => "#cell-{it + 1}-{it % 2 * 7}")
  slots = List.filled_by(6, call => "#call-{call} .slot")
  popups = css("[role=menu], [role=dialog], .cell.open")
  for opener in squares + slots + ["#walk-from-0", "#walk-from-6"] {
    tab.click(css(opener))
    expect tab.count(popups) > 0
    tab.back()
    expect tab.count(popups) == 0
    tab.forward()
    expect tab.count(popups) == 0
  }
}
