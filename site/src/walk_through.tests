import test_tabs { BrowserTab, css, open_tab, role, wait }

import ./helpers {
  begin_walk, choose, explain_hint, failed_figures, is_in_sight, put, read_column, read_places,
  read_walk, saved_text, speech, standings, store_text, walk, work_out,
}

with test_tabs

const wedding = "/?evening=wedding&dance=5"

fn outcome(tab: BrowserTab) -> List<Text> { tab.texts(css(".outcome p")) }

fn can_add(tab: BrowserTab) -> Bool { tab.count(css(".offer:enabled")) > 0 }

fn is_open(tab: BrowserTab) -> Bool { tab.count(css("#walk")) == 1 }

fn step_marks(tab: BrowserTab) -> List<Text> { tab.texts(css(".step.failed .mark")) }

fn offered(tab: BrowserTab) -> List<Text> { tab.texts(css(".failure b")) }

fn try_each(tab: BrowserTab, figures: [Str]) {
  for figure in figures {
    walk(tab, [figure])
    tab.click("Take it back")
  }
}

test "each column offers a walk-through wherever the card goes on" {
  tab = open_tab(wedding)
  (column, directions) =
    each(("Start", "forward"), ("After 4", "forward backward"), ("Finish", "backward"))
  tab.click("Walk through from {column}")
  expect tab.texts(role(:menuitem))
    == directions.split(' ').list().map(it => "Walk {it} from {column}")
}

test "a walk stops at a broken memory, and goes on once that's taken back" {
  tab = open_tab(wedding)
  begin_walk(tab, "forward", "Start")
  expect tab.is_disabled("Take it back")
  walk(tab, ["Cast off"])
  expect read_walk(tab) == ["AM CI DK FR", "CI DK FR AM"] and not can_add(tab)
  expect outcome(tab) == [
    "Cast off clashes. It breaks 1 memory:",
    "Dougal I was in the third row after the first figure.",
  ]
  tab.click("Take it back")
  expect failed_figures(tab) == ["Cast off: failed"]
  walk(tab, ["Long corners", "Strip the willow", "Cast off"])
  expect read_walk(tab)[1..] == ["RM CI DK FA", "CI DK FA MR", "DK FA MR CI"] and can_add(tab)
  expect outcome(tab) == ["Cast off has no clash. Pick one to walk as figure 4."]
  expect tab.is_disabled("Undo") and tab.is_disabled("Start over")
  expect tab.count(css(".controls button")) == 0 and saved_text(tab) is none
  expect failed_figures(tab) == []

  tab.click("Pencil in the walk")
  expect tab.is_visible("3 of 5 calls proved") and read_column(tab, 3) == "DK FA MR CI"
  expect not is_open(tab) and tab.is_focused(css("#walk-from-0"))
  tab.click("Undo")
  expect tab.is_disabled("Undo") and tab.is_disabled("Start over")
}

test "a walk with gaps says who is in the way, and ends with the card" {
  tab = open_tab(wedding)
  put(tab, 2, 7, "Rhona")
  put(tab, 3, 6, "Callum")
  begin_walk(tab, "forward", "After 2")
  walk(tab, ["Cross over"])
  expect outcome(tab) == [
    "Cross over clashes with After 3. It puts Rhona at bottom window, but Callum is in the way.",
  ]
  expect read_places(tab, ".in-the-way .spot") == ".. .. .. C."
  expect tab.texts(css(".ringed")) == ["C"]
  tab.click("Take it back")
  walk(tab, ["Cast off", "Strip the willow"])
  expect read_walk(tab) == [".. .. .. .R", ".. .. .R C.", ".. .R C. .."]
  expect tab.name_of(css(".step:last-child .plan"))
    == "a gap and a gap, a gap and Rhona, Callum and a gap, a gap and a gap"
  walk(tab, ["Cross over"])
  expect outcome(tab) == [
    "Cross over clashes with Finish. It puts Callum at third door, but Isla is in the way. Angus is in the way of another.",
  ]
  tab.click("Take it back")
  walk(tab, ["Half star"])
  expect outcome(tab) == ["Half star has no clash. The card goes no further."] and not can_add(tab)
}

test "nobody is said to be in their own way" {
  set_time_limit(120s)
  tab = open_tab("/?evening=hogmanay&dance=2")
  begin_walk(tab, "forward", "Start")
  walk(tab, [
    "Poussette", "Under the arch", "Strip the willow", "Cast off", "Strip the willow", "Cast off",
  ])
  expect outcome(tab) == [
    "Cast off clashes with Finish. It puts Callum at third door, but Dougal is in the way. Kirsty, Callum and Isla are in the way of others.",
  ]
  tab.click("Take it back")
  walk(tab, ["Half reel"])
  tab.click("Pencil in the walk")
  expect standings(tab) == List<Text>.filled(6, "proved") and has_tick(tab)
}

test "a dancer who is pencilled somewhere else clashes, though their new place is free" {
  tab = open_tab(wedding)
  put(tab, 2, 7, "Rhona")
  put(tab, 1, 0, "Rhona")
  begin_walk(tab, "backward", "After 2")
  walk(tab, ["Cross over"])
  expect outcome(tab) == [
    "Cross over clashes with After 1. It puts Rhona at bottom window, but Rhona is already at top window.",
  ]
}

test "closing, changing dance or reloading ends a walk-through for good" {
  tab = open_tab("/")
  tab.click("Programme")
  tab.click("The Wedding, dance 5")
  begin_walk(tab, "backward", "Finish")
  walk(tab, ["Cross over"])
  expect is_open(tab)
  match each("close", "reload", "back") {
    "close" => tab.click("Close the walk-through")
    "reload" => tab.reload()
    else => {
      tab.back()
      expect not is_open(tab)
      tab.forward()
    }
  }

  expect not is_open(tab) and tab.is_visible("The Wedding, dance 5")
}

test "the focus goes into a walk-through, follows it, and comes back to its column" {
  tab = open_tab(wedding)
  tab.press_in("Walk through from Start", "enter")
  tab.press("enter")
  expect tab.is_focused("Walk Cross over")
  for key in ["tab", "enter"] { tab.press(key) }
  expect tab.is_focused("Take it back")
  tab.press("enter")
  expect tab.is_focused("Walk Cast off, failed")
  tab.press_in("Close the walk-through", "enter")
  expect tab.is_focused(role(:button, "Walk through from Start"))
}

test "nothing shows which of two figures with no clash is the true one" {
  tab = open_tab("/?evening=kitchen&dance=11")
  begin_walk(tab, "forward", "Start")
  var screens = List<Text>()
  for (figure, lineup) in [("Under the arch", "DK AM CI"), ("Petronella", "AM IK CD")] {
    walk(tab, [figure])
    expect read_walk(tab)[1] == lineup and step_marks(tab) == [] and tab.count(css(".failure")) == 0
    expect outcome(tab) == ["{figure} has no clash. Pick one to walk as figure 2."]
    tab.click("Take it back")
    screens.push(tab.screen())
  }

  expect screens[0] == screens[1] and failed_figures(tab) == []
}

test "a dead end can be crossed out for its own call, and the walk-through goes on" {
  tab = open_tab(wedding)
  begin_walk(tab, "backward", "Finish")
  walk(tab, ["Cross over"])
  expect read_walk(tab)[1] == "MR FA IC DK"
  for figure in ["Cross over", "Cast off", "Strip the willow", "Half star"] {
    walk(tab, [figure])
    expect tab.texts(css(".memory b"))
      == if figure is "Cross over" | "Half star" { ["Callum", "Angus"] } else { ["Callum"] }
    expect step_marks(tab) == ["failed"] and tab.count(css(".failure")) == 0
    tab.click("Take it back")
  }

  expect failed_figures(tab).size == 4 and step_marks(tab) == []
  walk(tab, ["Long corners"])
  expect step_marks(tab) == ["dead end", "failed"] and offered(tab) == ["Cross over"]
  tab.click("Cross it out: Cross over")
  expect tab.texts(css(".option.crossed")) == ["Cross"]
    and tab.texts(css("#call-4 .option.crossed")) == ["Cross"]
  expect read_walk(tab).size == 1 and failed_figures(tab) == ["Cross over: dead end"]
  expect tab.count(css(".failure")) == 0
    and tab.is_focused("Walk Cross over, crossed out, dead end")
  tab.click("Undo")
  expect tab.is_disabled("Start over") and offered(tab) == ["Cross over"]
}

test "a crossed-out figure needn't be tried, though it can be" {
  tab = open_tab(wedding)
  helpers.cross_out(tab, 3, ["Long corners"])
  begin_walk(tab, "backward", "Finish")
  walk(tab, ["Cross over"])
  try_each(tab, ["Cross over", "Cast off", "Strip the willow", "Half star"])
  expect outcome(tab)
    == ["Cross over is a dead end. Nothing that’s still open for figure 4 can follow it."]
  tab.click("Walk Long corners, crossed out")
  expect step_marks(tab) == ["dead end", "failed"]
}

fn says_set_aside(tab: BrowserTab) -> Bool {
  tab.has_text(css(".outcome"), "Your pencilling is set aside")
}

test "a wrong guess doesn't fail the true figure that's walked in its place" {
  tab = open_tab(wedding)
  work_out(tab, 0, "Half star", "forward")
  saved = saved_text(tab)
  begin_walk(tab, "forward", "Start")
  walk(tab, ["Cast off"])
  expect tab.texts(css(".memory b")) == ["Dougal"] and offered(tab) == ["Cast off"]
  expect says_set_aside(tab)
  tab.click("Take it back")
  walk(tab, ["Long corners", "Strip the willow"])
  expect read_walk(tab)[1..] == ["RM CI DK FA", "CI DK FA MR"]
  expect step_marks(tab) == [] and offered(tab) == [] and says_set_aside(tab)
  expect saved_text(tab) == saved

  tab.click("Pencil in the walk")
  expect read_column(tab, 1) == "RM CI DK FA" and read_column(tab, 2) == "CI DK FA MR"
  tab.click("Undo")
  expect tab.is_visible("Figure 1: Half star") and read_column(tab, 1) == "IC MA DK FR"
  expect saved_text(tab) == saved
}

test "a lucky guess doesn't fail its rivals, though its lineup does once the choice is rubbed out" {
  tab = open_tab(wedding)
  work_out(tab, 0, "Long corners", "forward")
  begin_walk(tab, "forward", "Start")
  walk(tab, ["Cross over"])
  expect read_walk(tab)[1] == "MA IC KD RF" and step_marks(tab) == [] and offered(tab) == []
  tab.click("Take it back")
  walk(tab, ["Half star"])
  expect read_walk(tab)[1] == "IC MA DK FR" and step_marks(tab) == [] and offered(tab) == []
  tab.click("Figure 1: Long corners")
  tab.click("Rub out")
  expect outcome(tab)[0].starts_with("Half star clashes with After 1.") and not says_set_aside(tab)
}

test "a rival that's walked backward sets aside the next call's chosen figure too" {
  set_time_limit(120s)
  tab = open_tab(wedding)
  work_out(tab, 4, "Cast off", "backward")
  choose(tab, 3, "Cast off")
  begin_walk(tab, "backward", "Finish")
  walk(tab, ["Half star"])
  expect read_walk(tab)[1] == "FA MR CI KD" and step_marks(tab) == []
  tab.click("Take it back")
  walk(tab, ["Cross over", "Cast off"])
  expect read_walk(tab)[1] == "MR FA IC DK" and tab.texts(css(".memory b")) == ["Callum"]
  expect step_marks(tab) == ["failed"] and offered(tab) == []
  tab.click("Take it back")
  try_each(tab, ["Cross over", "Strip the willow", "Half star", "Long corners"])
  expect step_marks(tab) == ["dead end"] and offered(tab) == ["Cross over"]
}

test "each first figure is judged in its own way, whichever is on show" {
  tab = open_tab(wedding)
  work_out(tab, 0, "Half star", "forward")
  put(tab, 1, 0, "Angus")
  begin_walk(tab, "forward", "Start")
  walk(tab, ["Half star"])
  expect step_marks(tab) == ["failed"] and not says_set_aside(tab)
  tab.click("Take it back")
  try_each(tab, ["Long corners"])
  expect failed_figures(tab) == ["Half star: failed"] and offered(tab) == ["Half star"]
  expect not says_set_aside(tab)
}

test "a guess at the next call doesn't get the true figure offered for crossing out" {
  tab = open_tab(wedding)
  choose(tab, 1, "Cross over")
  begin_walk(tab, "forward", "Start")
  walk(tab, ["Long corners", "Cross over"])
  expect tab.texts(css(".memory b")) == ["Rhona"] and offered(tab) == []
  tab.click("Take it back")
  expect outcome(tab) == ["Long corners is a dead end only if the figures you’ve chosen are right."]
  expect step_marks(tab) == ["dead end"] and offered(tab) == []
  walk(tab, ["Strip the willow"])
  expect outcome(tab) == ["Strip the willow has no clash. Pick one to walk as figure 3."]
}

test "a dead end is offered for crossing out once it no longer rests on a chosen figure" {
  set_time_limit(120s)
  tab = open_tab(wedding)
  choose(tab, 3, "Cast off")
  begin_walk(tab, "backward", "Finish")
  walk(tab, ["Cross over"])
  try_each(tab, ["Cast off"])
  is_by_trying = each(true, false)
  for figure in ["Cross over", "Strip the willow", "Half star", "Long corners"] {
    expect outcome(tab) == ["Cross over is a dead end only if the figures you’ve chosen are right."]
    expect offered(tab) == []
    if is_by_trying { try_each(tab, [figure]) } else { helpers.cross_out(tab, 3, [figure]) }
  }

  expect outcome(tab)
    == ["Cross over is a dead end. Nothing that’s still open for figure 4 can follow it."]
  expect offered(tab) == ["Cross over"]
}

test "a hint cites one memory, and its walk shows them all" {
  set_time_limit(120s)
  tab = open_tab("/?evening=wedding&dance=6")
  explain_hint(tab, 3)
  expect speech(tab).reasons[0]
    == "Cast off would leave Isla at top door and Morag at bottom door, against what Isla remembers."
  tab.click(css("#show-0"))
  expect read_walk(tab)[1..] == ["CI DK FA RM"] and offered(tab) == ["Cast off"]
  expect outcome(tab)[0] == "Cast off clashes. It breaks 2 memories:"
  expect tab.texts(css(".memory b")) == ["Isla", "Angus"]
}

test "Show me offers nothing if its dead end rests on a choice, though the hint crosses it out" {
  set_time_limit(120s)
  tab = open_tab("/?evening=wedding&dance=6")
  choose(tab, 1, "Cross over")
  explain_hint(tab, 0)
  expect speech(tab).reasons[0]
    == "Cross over would leave Angus at top door, and then no figure 2 that’s still open fits what Angus remembers."
  tab.click(css("#show-0"))
  expect read_walk(tab)[1..] == ["MA IC KD RF"] and offered(tab) == []
  expect outcome(tab) == ["Cross over is a dead end only if the figures you’ve chosen are right."]
  tab.click("Pencil it in")
  expect tab.texts(css("#call-0 .option.crossed")) == ["Cross", "Cast", "Willow", "Poussette"]
}

test "pencilling in a rival's walk that has gaps carries the dancers that it set aside" {
  tab = open_tab(wedding)
  put(tab, 2, 7, "Rhona")
  put(tab, 3, 0, "Dougal")
  choose(tab, 2, "Cross over")
  begin_walk(tab, "forward", "After 2")
  walk(tab, ["Cast off", "Strip the willow"])
  expect read_walk(tab)[1..] == [".. .. .R ..", ".. .R .. .."] and says_set_aside(tab)
  tab.click("Pencil in the walk")
  expect tab.is_visible("Figure 3: Cast off") and tab.is_visible("Figure 4: Strip the willow")
  expect read_column(tab, 3) == "D. .. .R .." and read_column(tab, 4) == ".. .R .. .D"
}

test "the walk is judged afresh when the card changes, here or in another tab" {
  set_time_limit(120s)
  (tab, other) = (open_tab(wedding), open_tab(wedding))
  writer = if each(true, false) { tab } else { other }
  begin_walk(tab, "forward", "Start")
  walk(tab, ["Long corners", "Strip the willow"])
  put(writer, 1, 0, "Angus")
  wait(1s)
  expect read_walk(tab)[1..] == ["RM CI DK FA"] and step_marks(tab) == ["failed"]
  expect outcome(tab)
    == ["Long corners clashes with After 1. It puts Rhona at top window, but Angus is in the way."]
  writer.click("Undo")
  wait(1s)
  expect read_walk(tab)[1..] == ["RM CI DK FA", "CI DK FA MR"] and step_marks(tab) == []
}

test "pencilling in is choosing and carrying the steps on show, even one that clashes" {
  set_time_limit(120s)
  (tab, by_hand) = (open_tab(wedding), open_tab(wedding, browser: "elsewhere"))
  begin_walk(tab, "backward", "Finish")
  walk(tab, ["Half star", "Strip the willow", "Cast off"])
  for it in [tab, by_hand] { put(it, 3, 0, "Angus") }
  tab.click("Pencil in the walk")
  for (call, figure) in [(4, "Half star"), (3, "Strip the willow")] {
    work_out(by_hand, call, figure, "backward")
  }

  expect saved_text(tab) == saved_text(by_hand)
  expect read_column(tab, 3) == "DK FA MR CI" and standings(tab) == standings(by_hand)
}

test "a tab that missed another's work writes nothing, and keeps its walk-through" {
  set_time_limit(120s)
  other = open_tab(wedding, browser: "elsewhere")
  put(other, 2, 0, "Isla")
  tab = open_tab(wedding)
  begin_walk(tab, "forward", "Start")
  walk(tab, ["Cast off"])
  store_text(tab, saved_text(other), is_heard: false)
  tab.click(each("Pencil in the walk", "Cross it out: Cast off"))
  expect saved_text(tab) == saved_text(other)
  expect read_column(tab, 2) == "I. .. .. .." and read_walk(tab).size == 2
}

fn tab_to(tab: BrowserTab, target: Str, key: Str = "tab") {
  for _ in 0..12 {
    if tab.is_focused(target) { return }
    tab.press(key)
  }

  panic("the keyboard doesn't reach {target}")
}

fn has_tick(tab: BrowserTab) -> Bool { (saved_text(tab) else "").contains(`"was_solved":true`) }

test "a whole dance is walked by keyboard alone, and gets its tick once it's pencilled in" {
  set_time_limit(120s)
  (width, height) = each((1280, 800), (390, 800))
  tab = open_tab("/?evening=hogmanay&dance=2")
  tab.set_frame_rate(4)
  tab.resize(width, height)
  tab_to(tab, css("#walk-from-0"))
  for _ in 0..2 { tab.press("enter") }
  for (figure, key) in [
    ("Poussette", "tab"),
    ("Under the arch", "shift+tab"),
    ("Strip the willow", "shift+tab"),
    ("Cast off", "shift+tab"),
    ("Strip the willow", "tab"),
    ("Half reel", "tab"),
  ] {
    tab_to(tab, "Walk {figure}", key: key)
    tab.press("enter")
    expect is_in_sight(tab, "#hall, .steps li, .outcome, :focus", width, height)
  }

  expect read_walk(tab)[6] == "IC AM KD FR" and step_marks(tab) == [] and not has_tick(tab)
  expect not tab.overflows_horizontally(css("html, #walk"))
  tab_to(tab, "Pencil in the walk")
  tab.press("enter")
  expect standings(tab) == List<Text>.filled(6, "proved") and has_tick(tab)
  expect tab.texts(css(".caption")) == ["1. Poussette!"]
    and is_in_sight(tab, "#hall", width, height)
}

test "the newest step and what it clashes with are in sight together" {
  set_time_limit(120s)
  (width, height) = each((360, 640), (740, 360), (1000, 700))
  tab = open_tab("/?evening=hogmanay&dance=2")
  tab.set_frame_rate(4)
  tab.resize(width, height)
  has_guess = each(false, true)
  if has_guess { work_out(tab, 0, "Half reel", "forward") }
  begin_walk(tab, "forward", "Start")
  walk(tab, ["Cast off", "Strip the willow"])
  expect is_in_sight(tab, ".step, .memory", width, height) and tab.count(css(".memory")) == 2
  for _ in 0..2 { tab.click("Take it back") }
  walk(tab, [
    "Poussette", "Under the arch", "Strip the willow", "Cast off", "Strip the willow", "Half star",
  ])
  expect is_in_sight(tab, ".step, .in-the-way", width, height) and tab.count(css(".ringed")) == 8
  expect says_set_aside(tab) == has_guess and is_in_sight(tab, ".outcome", width, height)
  expect not tab.overflows_horizontally(css("html, #walk"))
}

test "random clicking breaks nothing while a walk-through is open" {
  set_time_limit(120s)
  tab = open_tab(wedding)
  tab.set_frame_rate(4)
  begin_walk(tab, "backward", "After 3")
  tab.run_random_steps(60)
}
