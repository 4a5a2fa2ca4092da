// What the page's tests share. They play heap 1, whose top is like this. An arrow is a hook, and
// (…) is buried.
//
//   milk churn 15 kg £5  →  anchor 55 kg £12
//   oil drum 30 kg £2    →  (handcart 45 kg £8)  →  (tandem)
//   bedspring 35 kg £3   →  (tandem)
//   pram 20 kg £6        →  (bathtub)
//   and in a loop, (tandem 30 kg £35)  →  (bathtub 65 kg £7)  →  (delivery bike 25 kg £25)  →  (tandem)
import test_tabs { BrowserTab, css, open_blank_tab, wait }
import ./picture/timing { lift_length }

// A lift is the longest move to act out. At these tests' four frames a second, it can start a frame
// late and end a frame late.
pub const outlasts_a_lift: Duration = lift_length + 600ms

// The three rivals each open this heap in a different way.
pub const telling_heap = 35

pub fn open_game(
  against: Str = "A friend",
  heap: Int = 1,
  starter: Str? = none,
  has_touch: Bool = false,
  rations: (Int, Int)? = none,
  limit: Int? = none,
) -> BrowserTab {
  tab = open_blank_tab()
  if has_touch { tab.add_touch_screen() }
  tab.visit("/")
  tab.set_frame_rate(4)
  tab.click("New game")
  tab.click(against)
  tab.type("Heap number", "{heap}")
  if starter is some(player) { tab.type("First move", player) }
  if limit is some(weight) { tab.type("Crane’s limit", "{weight} kg") }
  if rations is some((left, right)) {
    (first, second) = if against == "A friend" {
      ("Blue’s", "Red’s")
    } else {
      ("Your", "{against}’s")
    }

    tab.click("Rationed")
    tab.type("{first} ration", "{left}")
    tab.type("{second} ration", "{right}")
  }

  tab.click("Start")
  tab
}

pub fn open_on_phone() -> BrowserTab {
  tab = open_blank_tab()
  tab.add_touch_screen()
  tab.resize(390, 800, pixel_ratio: 2.0)
  tab.set_frame_rate(4)
  tab.visit("/")
  tab
}

pub fn play(tab: BrowserTab, move: Str) {
  tab.click(move)
  wait(outlasts_a_lift)
}

pub fn heap_title(tab: BrowserTab) -> Text { tab.texts(css(".heap-number")).join("") }

pub fn scores(tab: BrowserTab) -> List<Text> { tab.texts(css(".score")) }

pub fn snips(tab: BrowserTab) -> List<Text> {
  tab.texts(css(".score .snips")).map(text => text.replace("Snips left: ", ""))
}

pub fn heading(tab: BrowserTab) -> Text { tab.texts(css(".trace h2")).join("") }
pub fn remarks(tab: BrowserTab) -> List<Text> { tab.texts(css(".remark")) }
pub fn log(tab: BrowserTab) -> List<Text> { tab.texts(css(".log li")) }

// The order, such as "Lift the pram", that a line of the log carried out.
pub fn order_behind(report: Str) -> Text {
  if report.cut_text(" snipped ").1 is some(hook) { return "Snip {hook[..hook.size - 1]}" }
  load = report.cut_text(" lifted ").1 else panic("the line isn't a move")
  "Lift {load.cut_text(" for ").0.cut_text(" and ").0.cut(',').0}"
}

pub fn survey(tab: BrowserTab) -> List<Text> {
  tab.press("escape")
  remarks(tab)
}

pub fn trace(tab: BrowserTab, move: Str) -> List<Text> {
  tab.hover(move)
  remarks(tab)
}

// The moves of the buttons that a selector such as ".ring" finds, in the page's order.
pub fn labels(tab: BrowserTab, selector: Str) -> List<Text> {
  List.filled_by(
    tab.count(css(selector)),
    at => label_of(tab, ":nth-child({at + 1} of {selector})"),
  )
}

pub fn first_allowed(tab: BrowserTab) -> Text { label_of(tab, ":nth-child(1 of .allowed)") }
pub fn last_ring(tab: BrowserTab) -> Text { label_of(tab, ".ring:last-child") }

fn label_of(tab: BrowserTab, selector: Str) -> Text {
  tab.attribute(css(".target{selector}"), "aria-label") else panic("there's no such move")
}
