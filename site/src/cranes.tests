// Games with a chosen crane, as the page shows them.
import test_tabs { BrowserTab, becomes_true, css }
import ./playing {
  first_allowed, heading, heap_title, log, open_game, play, remarks, scores, survey, trace,
}

with test_tabs

const cone = "Snip the traffic cone from the penny-farthing"

fn totals(tab: BrowserTab) -> Text { tab.texts(css(".totals")).join("") }

fn gauge(tab: BrowserTab) -> F64 {
  tab.bounding_box(css(".gauge span")).width / tab.bounding_box(css(".gauge")).width
}

test "a load of just the limit is lifted" {
  tab = open_game(heap: 7, limit: 90)
  tab.hover("Lift the oil drum")
  expect totals(tab) == "£14 90 of 90 kg" and gauge(tab).is_near(1.0, 0.01)
  expect tab.count(css(".totals.refused")) == 0
  play(tab, "Lift the oil drum")
  expect log(tab) == ["Blue lifted the oil drum, the pram and the garden gate for £14."]
}

test "a load that's over the chosen limit is refused, and it's still Blue's turn" {
  tab = open_game(heap: 7, limit: 80)
  play(tab, "Lift the oil drum")
  expect totals(tab) == "£14 90 of 80 kg" and tab.count(css(".totals.refused")) == 1
  expect remarks(tab) == ["That’s 10 kg more than the crane can bear."]
  expect tab.texts(css(".to-move")) == ["Blue £0"] and log(tab).is_empty()
}

test "the safe waits go by the crane" {
  (limit, count) = each((80, 17), (100, 16), (120, 15), (150, 13))
  expect survey(open_game(heap: 7, limit: limit)) == ["Safe waits: {count} of 17 hooks."]
}

test "a snip that's safe with one crane frees a prize with the next" {
  (limit, reply) = each(
    (140, "A safe wait. Red would have no prize to lift."),
    (150, "Red could then lift the anchor for £152."),
  )
  traced = trace(open_game(heap: 7, limit: limit), cone)
  expect traced.has("Lightens the anchor’s load from 155 to 145 kg.") and traced.last() == reply
}

test "Hint goes by the crane" {
  tab = open_game(heap: 7, limit: 150)
  play(tab, cone)
  tab.click("Hint")
  expect becomes_true(2s, () => tab.is_visible("Lift it"))
  expect heading(tab) == "Lift the anchor" and totals(tab) == "£152 145 of 150 kg"
}

test "a rival uses the big crane, which outlasts a reload, Undo and the end of the game" {
  set_time_limit(120s)
  tab = open_game(against: "Nipper", heap: 7, limit: 150)
  tab.set_reduced_motion(true)
  play(tab, cone)
  expect log(tab)[0].starts_with("Nipper lifted the anchor") and log(tab)[0].ends_with("for £152.")
  tab.reload()
  tab.set_frame_rate(4)
  expect scores(tab) == ["You £0", "Nipper £152"] and heap_title(tab) == "Heap 7 · 150 kg"
  tab.click("Undo")
  expect log(tab).is_empty() and survey(tab) == ["Safe waits: 13 of 17 hooks."]
  while not tab.is_visible("Fished out") { play(tab, first_allowed(tab)) }
  (way, heap) = each(("Replay, Nipper first", 7), ("Next heap", 8))
  tab.click(way)
  expect heap_title(tab) == "Heap {heap} · 150 kg"
  tab.click("New game")
  expect tab.value("Crane’s limit") == "150"
}

test "a big crane can open with a prize that the usual one refuses" {
  big = open_game(heap: 2, limit: 120)
  expect survey(big)[0] == "Lifting the bathtub would bring in £72."
  big.hover("Lift the bathtub")
  expect big.texts(css(".load li")) == ["bathtub 65 kg", "racing bike 10 kg", "tandem 30 kg"]
  expect totals(big) == "£72 105 of 120 kg" and gauge(big).is_near(0.875, 0.01)
  expect big.count(css(".totals.refused")) == 0
  usual = open_game(heap: 2, limit: 100)
  play(usual, "Lift the bathtub")
  expect totals(usual) == "£72 105 of 100 kg" and log(usual).is_empty()
  expect remarks(usual) == ["That’s 5 kg more than the crane can bear."]
}

test "a player with no snips has to lift, unless the crane is too small for every load" {
  expect survey(open_game(heap: 74, rations: (0, 0), limit: 100))
    == ["You’re out of snips, so you have to lift."]
  tab = open_game(heap: 74, rations: (0, 0), limit: 80)
  expect survey(tab)
    == ["You’re out of snips and can’t lift, so your snip is free.", "Safe waits: 16 of 17 hooks."]
  play(tab, first_allowed(tab))
  expect log(tab)[0].ends_with("with a free snip.")
}

test "How to play gives this game's limit, and the choice of cranes" {
  tab = open_game(limit: 130)
  tab.click("How to play")
  for rule in ["refuses more than 130 kg", "from 80 to 150 kg"] {
    expect tab.has_text(css(".help"), rule)
  }
}
