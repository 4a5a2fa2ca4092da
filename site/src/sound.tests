import test_tabs
import ./playing { open_game, play, scores }

with test_tabs

test "muting is remembered, and the game plays the same" {
  tab = open_game()
  tab.click("Mute")
  play(tab, "Lift the anchor")
  tab.reload()
  expect tab.attribute("Mute", "aria-pressed") == "true" and scores(tab)[0] == "Blue £12"
  tab.press("m")
  expect tab.attribute("Mute", "aria-pressed") == "false"
}

data Ear {}

Ear is Speaker {
  fn play(self, _wave: OscillatorType, _from: F64, _to: F64, _seconds: F64, _loudness: F64) {}
}

test "a lift is heard, even by someone who has asked for less motion" with Speaker = Ear {} {
  tab = open_game()
  tab.set_reduced_motion(true)
  play(tab, "Lift the anchor")
  expect Speaker.play.calls.size > 0
}
