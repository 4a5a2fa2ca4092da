import test_tabs { BrowserTab, wait }
import ./playing { open_game, play, scores }

with test_tabs

test "muting is remembered, and the game plays the same" {
  tab = open_game()
  tab.click("Mute")
  play(tab, "Lift the anchor")
  tab.reload()
  expect tab.attribute("Mute", "aria-pressed") == "true" and scores(tab)[0] == "Blue £12"
  tab.press("m")
  expect tab.attribute("Mute", "aria-pressed") == "false"
}

data Ear {}

Ear is Speaker {
  fn play(self, _wave: OscillatorType, _from: F64, _to: F64, _seconds: F64, _loudness: F64) {}
}

test "a lift is heard, even by someone who has asked for less motion" with Speaker = Ear {} {
  tab = open_game()
  tab.set_reduced_motion(true)
  play(tab, "Lift the anchor")
  expect Speaker.play.calls.size > 0
}

// How many tones are played for a refusal, a snip, a lift of a prize and a plain lift.
fn tones_heard(tab: BrowserTab) -> List<Int> {
  var counts = List<Int>()
  for move in [
    "Lift the bedspring",
    "Snip the bathtub from the tandem",
    "Lift the bedspring",
    "Lift the anchor",
  ] {
    earlier = Speaker.play.calls.size
    play(tab, move)
    counts.push(Speaker.play.calls.size - earlier)
  }

  counts
}

test "every kind of move makes all of its sound, unless the page is muted" with Speaker = Ear {} {
  set_time_limit(120s)
  (is_motion_reduced, is_silenced) = each((false, false), (true, false), (false, true))
  tab = open_game()
  tab.set_reduced_motion(is_motion_reduced)
  if is_silenced { tab.click("Mute") }
  expect tones_heard(tab) == if is_silenced { [0, 0, 0, 0] } else { [5, 4, 13, 9] }
}

test "a lift clanks as the magnet grips, and thuds as the load lands" with Speaker = Ear {} {
  tab = open_game()
  tab.click("Lift the anchor")
  var now = 0.0
  for (moment, before, after) in [(timing.grips, 0, 5), (timing.thuds, 5, 9)] {
    wait(time_between(now, moment - 0.005, timing.lift_length))
    expect Speaker.play.calls.size == before
    wait(time_between(0.0, 0.01, timing.lift_length))
    expect Speaker.play.calls.size == after
    now = moment + 0.005
  }
}
