// Whether the browser is printing the page.
import browser

pub var is_under_way = false

// The grid is hidden meanwhile, so it may lose the focus.
var focused: HTMLElement? = none

// As printing begins, each long list that's showing draws all of its rows, which takes seconds.
// This hears of it before they do, by listening from the page's start and in the capture phase.
task follow_printing {
  window.on_beforeprint(_ => begin(), capture: true)
  window.on_afterprint(_ => finish())
  await sleep(forever)
}

fn begin() {
  if not @is_under_way { @focused = document.active_element?.as<HTMLElement>() }
  @is_under_way = true
}

action finish() {
  restart if running

  @is_under_way = false
  await next_draw()
  if @focused is some(element) { element.focus(prevent_scroll: true) }
}
