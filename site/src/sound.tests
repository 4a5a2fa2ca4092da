import test_tabs
import ./playing { open_game, play, scores }

with test_tabs

test "muting is remembered, and the game plays the same" {
  tab = open_game()
  tab.click("Mute")
  play(tab, "Lift the anchor")
  tab.reload()
  expect tab.attribute("Mute", "aria-pressed") == "true" and scores(tab)[0] == "Blue £12"
  tab.press("m")
  expect tab.attribute("Mute", "aria-pressed") == "false"
}
