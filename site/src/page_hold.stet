// Keeps a scrolled page from jumping when the line is rubbed out. A shorter line has a shorter
// strip, and if that shortened the page, the browser would scroll back and move the map from under
// the pointer. So an unseen prop, as tall as the window, stands where the window was at the last
// move, and the page always reaches that far.
import browser

pub helper page_hold() {
  pub var scrolled = 0.0

  // Call this before the shorter strip is drawn, since by then the browser has scrolled.
  pub fn hold_here() { @scrolled = window.scroll_y.ceil() }
}

pub view Prop(hold: page_hold) { <div class="prop" style.top="{hold.scrolled}px"></div> }
