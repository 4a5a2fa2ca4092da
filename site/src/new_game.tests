import test_tabs { BrowserTab, css, open_tab, wait }
import ./playing { heading, heap_title, log, open_game, outlasts_a_lift, play, scores, snips }

with test_tabs

test "a new game drops a move that was under way, whoever was making it" {
  set_time_limit(120s)
  tab = open_game(against: "Old Tom")
  tab.click("Lift the anchor")
  wait(each(1s, outlasts_a_lift, 4s, 4600ms))
  tab.click("New game")
  tab.type("Heap number", "42")
  tab.click("Start")
  wait(10s)
  expect tab.is_visible("Heap 42") and log(tab).is_empty()
  expect scores(tab) == ["You £0", "Old Tom £0"] and heading(tab) == "Your turn"
}

test "a rival can have the first move" {
  tab = open_game(against: "Mags")
  tab.click("New game")
  tab.type("First move", "Mags")
  tab.click("Start")
  wait(10s)
  expect log(tab).size == 1 and log(tab)[0].starts_with("Mags ")
}

test "a game can't be started on a heap that doesn't exist, and Cancel keeps the old one" {
  tab = open_game()
  play(tab, "Lift the anchor")
  tab.click("New game")
  for number in ["", "0", "10000", "seven"] {
    tab.type("Heap number", number)
    expect tab.is_disabled("Start")
  }

  tab.click("Cancel")
  expect scores(tab) == ["Blue £12", "Red £0"]
}

test "a first visit is unlimited, and a ration is from 0 to 5, and 2 unless it's changed" {
  tab = open_tab("/")
  expect scores(tab) == ["You £0", "Nipper £0"]
  tab.click("New game")
  expect tab.is_checked("Unlimited") and tab.count("Your ration") == 0
  tab.click("Rationed")
  expect tab.is_checked("Nipper") and not tab.is_checked("Unlimited")
  expect tab.texts(css(".pair option")).join("").starts_with("012345012345You")
  tab.click("Start")
  expect scores(tab) == ["You £0 Snips left: 2 of 2", "Nipper £0 Snips left: 2 of 2"]
}

test "the dialog opens with the game's own rations, and not with any that were canceled" {
  tab = open_game(starter: "Red", rations: (0, 5))
  expect snips(tab) == ["0 of 0", "5 of 5"]
  tab.click("New game")
  tab.type("Red’s ration", "1")
  tab.click("Unlimited")
  tab.click("Cancel")
  tab.click("New game")
  expect tab.is_checked("Rationed")
  expect [tab.value("Blue’s ration"), tab.value("Red’s ration")] == ["0", "5"]
  tab.click("Unlimited")
  tab.click("Start")
  expect scores(tab) == ["Blue £0", "Red £0"]
}

test "a first visit has the 100 kg crane, and the others run from 80 to 150 kg in tens" {
  tab = open_tab("/")
  expect heap_title(tab) == "Heap 1"
  tab.click("New game")
  expect tab.value("Crane’s limit") == "100"
  expect tab.texts(css("option")).filter(text => text.ends_with("kg"))
    == ["80 kg", "90 kg", "100 kg", "110 kg", "120 kg", "130 kg", "140 kg", "150 kg"]
}

test "the dialog opens with the game's own crane, and choosing another does nothing until Start" {
  tab = open_game(heap: 7, rations: each(none, some((1, 2))), limit: 130)
  tab.click("New game")
  tab.type("Crane’s limit", "80 kg")
  tab.click("Cancel")
  expect heap_title(tab) == "Heap 7 · 130 kg" and tab.has_text(css(".trace"), "up to 130 kg.")
  tab.click("New game")
  expect tab.value("Crane’s limit") == "130"
  tab.type("Crane’s limit", "100 kg")
  tab.type("Heap number", "7")
  tab.click("Start")
  expect heap_title(tab) == "Heap 7" and tab.has_text(css(".trace"), "up to 100 kg.")
}

fn is_within_dialog(tab: BrowserTab, target: Str) -> Bool {
  (box, dialog) = (tab.bounding_box(target), tab.bounding_box(css("dialog")))
  dialog.y <= box.y and box.y + box.height <= dialog.y + dialog.height
}

test "Start and Cancel stay in view as the dialog scrolls, and never cover the field with the focus" {
  set_time_limit(120s)
  tab = open_game(has_touch: true, rations: (2, 2))
  (width, height) = each((390, 760), (320, 568), (844, 390))
  tab.resize(width, height)
  tab.click("New game")
  wait(1s)
  dialog = tab.bounding_box(css("dialog"))
  expect dialog.y >= 0.0 and dialog.y + dialog.height <= F64(height)
  expect not is_within_dialog(tab, css("dialog p"))
  tab.focus("A friend")
  for field in ["Crane’s limit", "Rationed", "Blue’s ration", "Red’s ration", "Heap number"] {
    expect is_within_dialog(tab, "Start") and is_within_dialog(tab, "Cancel")
    tab.press("tab")
    expect tab.is_focused(field) and is_within_dialog(tab, field)
    expect not tab.bounding_box(field).overlaps(tab.bounding_box(css("dialog footer")))
  }

  tab.scroll_by(css("dialog"), 0.0, 2000.0)
  expect [css("dialog p"), "Start", "Cancel"].all(target => is_within_dialog(tab, target))
  expect not tab.bounding_box(css("dialog p")).overlaps(tab.bounding_box(css("dialog footer")))
}
