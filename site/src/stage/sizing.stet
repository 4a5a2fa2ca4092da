// How large the picture is in the window.
import browser

// Its width, in the page's pixels and in the screen's own.
pub var width = 0
pub var pixels = 0.0

// Tags and rings are drawn larger in a small picture, so that they can still be read.
pub live label_scale = if @width < 700 { 1.35 } else { 1.0 }

pub fn watch(picture: HTMLElement) {
  observer = ResizeObserver(_ => {
    @width = picture.client_width
    @pixels = min(F64(@width) * window.device_pixel_ratio, 2400.0)
  })

  observer.observe(picture)
}
