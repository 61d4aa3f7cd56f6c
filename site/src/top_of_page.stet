// Gets the page to its top, even when the router would have it somewhere else.
import router

pub fn scroll_to_top() { Window.scroll("html", 0, 0) }

// After Back, Forward or a reload, the router keeps scrolling to where the address was left,
// whatever Window.scroll does. A push ends that, and goes to the top, unless there's a fragment.
// It adds no step to the history if it's to the address that's showing, hence the replace.
pub fn forget_old_place() {
  here = Href.on_this_site(router.url.cut('#').0) else router.with_current_query("?")
  router.replace(here)
  router.push(here)
}
