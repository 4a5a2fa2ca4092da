// A short trace can make the page shorter, and a browser would then scroll back and move the
// picture. So the page is kept long enough to stay where it has been scrolled to.
import browser
import ./session
import ./stage/sizing

// How far the page has to reach below the first screenful, in pixels.
pub var depth = 0.0

task follow_scroll {
  // With a new heap, or a picture of a new size, the page goes back to its own length.
  restart on session.bouts_started, sizing.width

  @depth = 0.0
  await next_draw()
  root = document.document_element
  loop {
    // Some browsers bounce past the page's end, which mustn't make it longer.
    if window.scroll_y <= F64(root.scroll_height) - F64(window.inner_height) + 1.0 {
      @depth = window.scroll_y.ceil()
    }

    await Window.wait_for(["scroll"])
  }
}
