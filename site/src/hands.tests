// The ways in which the page's tests work a button.
import test_tabs { BrowserTab, css }

// With Space or Enter, it's the focus that points.
pub type Hand = mouse | finger | space | enter

// Traces a button's move, which takes a finger a whole tap.
pub fn Hand.point(self, tab: BrowserTab, button: Str) {
  match self {
    :mouse => tab.hover(button)
    :finger => tab.tap(button)
    :space | :enter => tab.focus(button)
  }
}

pub fn Hand.make(self, tab: BrowserTab, move: Str) {
  @point(tab, move)
  match self {
    :mouse => tab.click(move)
    :finger => tab.tap(move)
    :space | :enter => tab.press(@name)
  }
}

// The heap settles after a move, and can carry a piece or a ring out from under the mouse.
pub fn Hand.rests_on(self, tab: BrowserTab, move: Str) -> Bool {
  self != :mouse or tab.count(css("[aria-label='{move}']:hover")) == 1
}

// Gets ready to press a button, without pressing it. That may itself trace its move.
pub fn Hand.reach(self, tab: BrowserTab, button: Str) {
  if self != :finger { @point(tab, button) }
}

pub fn Hand.press(self, tab: BrowserTab, button: Str) {
  match self {
    :mouse => tab.pointer_down()
    :finger => {
      box = tab.bounding_box(button)
      tab.finger_down(button, box.width / 2.0, box.height / 2.0)
    }
    :space | :enter => tab.key_down(@name)
  }
}

pub fn Hand.release(self, tab: BrowserTab) {
  match self {
    :mouse => tab.pointer_up()
    :finger => tab.finger_up()
    :space | :enter => tab.key_up(@name)
  }
}
