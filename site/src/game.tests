import test_tabs { BrowserTab, css, open_tab, wait }
import ./playing {
  coverage, lap_wrongly, lay, layers, open_camp, point_at, press_at, save_of, saved_text, shower,
  sledge, verdict, write_save,
}
import ./rules/camp { Camp }
import ./rules/layout { Layout }

with test_tabs

fn lap_rightly(tab: BrowserTab) {
  lay(tab, "Ochre canvas", 150.0, 260.0)
  tab.click("Tuck under")
  lay(tab, "Fawn hide", 70.0, 121.0)
}

test "a camp is only won by a shower that finds it dry, and then it stays won" {
  tab = open_camp("Calving Ground")
  lap_rightly(tab)
  expect tab.count(css(".tick")) == 0
  shower(tab)
  expect tab.texts(css(".welcome p")) == ["The herders put the kettle on. You used 5 of 5 covers."]
  tab.click("On to A Hurried Pitch")
  tab.reload()
  expect tab.texts(css("#camp")) == ["A Hurried Pitch"] and tab.count(css(".tick")) == 1
  tab.click("Calving Ground, dry with 5 covers")
  tab.click("Start over")
  expect tab.count(css(".tick")) == 1
}

test "a leaking tent, or a cover that's only held in place, wins nothing" {
  tab = open_camp("Calving Ground")
  lay(tab, "Ochre canvas", 150.0, 260.0)
  tab.click("Tuck under")
  shower(tab)
  tab.point_at("Lay Fawn hide", 30.0, 30.0)
  tab.pointer_down()
  point_at(tab, 70.0, 121.0)
  wait(500ms)
  expect verdict(tab) == "Not a drop inside." and tab.count(css(".tick")) == 0
  tab.pointer_up()
  expect tab.count(css(".tick")) == 1
}

test "a shower at one camp doesn't win another, whichever tab moves on" {
  set_time_limit(120s)
  tab = open_camp("A Hurried Pitch")
  tab.click("Hint")
  while tab.is_visible("Do it for me") { tab.click("Do it for me") }
  tab.click("Calving Ground")
  lap_rightly(tab)
  shower(tab)
  mover = if each(true, false) { tab } else { open_tab("/") }
  mover.click("A Hurried Pitch")
  wait(1s)
  expect tab.texts(css("#camp")) == ["A Hurried Pitch"] and tab.count(css(".tick")) == 1

  // Nor does the shower wait for the herders to come back.
  tab.click("Calving Ground, dry with 5 covers")
  expect tab.is_visible("Test shower")
}

test "each camp's tent is as it was left, even after a reload in the middle of a drag" {
  tab = open_camp("Calving Ground")
  lap_wrongly(tab)
  tab.click("River Crossing")
  tab.click("Lay Brown hide")
  tab.click("Calving Ground")
  press_at(tab, 150.0, 260.0)
  point_at(tab, -200.0, 200.0)
  tab.reload()
  expect layers(tab)[..2] == ["Ochre canvas", "Fawn hide"] and coverage(tab) == "100% covered"
  tab.pointer_up()
  tab.click("River Crossing")
  expect layers(tab) == ["Brown hide"]
}

test "undo doesn't take back what was done in another tab" {
  tab = open_camp("Calving Ground")
  tab.click("Lay Fawn hide")
  other = open_tab("/")
  other.click("Lay Ochre canvas")
  expect sledge(tab) == [] and tab.is_disabled("Undo")
}

test "a shower that was left running in another tab doesn't take away undo" {
  forgotten = open_camp("Calving Ground")
  shower(forgotten)
  forgotten.hide()
  tab = open_tab("/")
  lap_rightly(tab)
  expect tab.is_enabled("Undo") and playing.chosen(tab) == "Fawn hide turned 0°"
}

test "whatever a tab was doing, it saves nothing of its own when it hears from another" {
  set_time_limit(120s)
  tab = open_camp("Calving Ground")
  tab.click("Hint")
  press_at(tab, -82.0, 98.0)
  if each(true, false) { tab.pointer_up() }
  tab.press("r")
  wait(each(500ms, 2.6s))

  // Each of these has a dry tent that hasn't been won.
  for camp in [Camp.calving, :river] {
    news = save_of(camp, camp.kit().answer)
    write_save(tab, news)
    wait(2.6s)
    expect tab.texts(css("#camp")) == [camp.title] and coverage(tab) == "100% covered"
    expect saved_text(tab) == news
  }
}

// Another tab saves the first camp's tent, and this one is frozen or too busy to hear of it.
fn save_unheard(tab: BrowserTab) {
  tent = Layout.of(Camp.calving.kit().answer.layers[2..4])
  write_save(tab, save_of(:calving, tent), is_heard: false)
}

test "a move doesn't replace a newer tent that this tab hadn't heard of" {
  tab = open_camp("Calving Ground")
  save_unheard(tab)
  tab.click("Lay Fawn hide")
  expect layers(tab) == ["Red blanket", "Ochre canvas"] and tab.is_disabled("Undo")
  tab.click("Lay Fawn hide")
  tab.reload()
  expect layers(tab) == ["Fawn hide", "Red blanket", "Ochre canvas"]
}

test "nor does a win" {
  tab = open_camp("Calving Ground")
  lap_rightly(tab)
  tab.click("Test shower")
  save_unheard(tab)
  wait(3s)
  tab.reload()
  expect layers(tab) == ["Red blanket", "Ochre canvas"] and tab.count(css(".tick")) == 1
}

test "a save that was written by hand can't lay a cover twice, or one that doesn't exist" {
  tab = open_camp("Calving Ground")
  pose = `"pose": {"bearing": 0, "depth": 200, "turn": 0}`
  rows = [3, 99, -1, 3].map(cover => "\{\"cover\": {cover}, {pose}}").join(",")
  write_save(tab, `{"pitches": [{"camp": "calving", "layers": [` + rows + "]}]}")
  expect layers(tab) == ["Fawn hide"]
  write_save(tab, "not JSON")
  tab.reload()
  expect layers(tab).size == 3
}

test "the game can be played when the browser's storage is full" {
  tab = open_camp("Calving Ground")
  tab.set_storage_full(true)
  tab.click("Lay Fawn hide")
  tab.click("Lay Ochre canvas")
  expect layers(tab).size == 5
}

test "a tent that's dry with every cover on is told that at least one can be spared" {
  tab = open_camp("River Crossing")
  tab.set_reduced_motion(true)
  tab.click("Hint")
  while tab.is_visible("Do it for me") { tab.click("Do it for me") }
  tab.click("Lay Brown hide")
  tab.click("Test shower")
  expect tab.texts(css(".welcome p")) == [
    "The herders put the kettle on. You used 8 of 8 covers. It can be done with at least one to spare.",
  ]
  tab.click("Take off")
  expect tab.texts(css(".welcome p")) == ["The herders put the kettle on. You used 7 of 8 covers."]
  expect tab.is_visible("River Crossing, dry with 7 covers")
}

test "Grandmother sees the herders through the whole year, and every camp stays won" {
  set_time_limit(120s)
  tab = open_camp("Calving Ground")
  var presses = List.filled(Camp.all.size, 0)
  for at, camp in Camp.all {
    if at > 0 { tab.click("On to {camp.title}") }
    tab.click("Hint")
    while tab.is_visible("Do it for me") {
      tab.click("Do it for me")
      presses[at] += 1
    }

    expect playing.advice(tab) == playing.nod
    shower(tab)
  }

  expect presses == [2, 3, 7, 6, 8, 9] and tab.count(css(".welcome button")) == 0
  expect tab.texts(css(".welcome p")) == [
    "The herders put the kettle on. You used 9 of 10 covers.",
    "You’ve kept them dry at every camp, the whole year round.",
  ]

  tab.reload()
  expect tab.count(css(".tick")) == 6
  for at, covers in [5, 8, 7, 7, 7, 9] {
    expect tab.is_visible("{Camp.all[at].title}, dry with {covers} covers")
  }
}
