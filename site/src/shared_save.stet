// A save that every tab adds to, as they do to the wins and to a village's back issues. It isn't a
// slot, since one that has failed to save stops hearing the other tabs.
import storage

// Its owner has to read it again and take in what it finds at two times. One is before adding to
// it, since a tab that was frozen hasn't heard the others. The other is on an outside change, which
// may call for another write: a browser has no lock, so that tab may have saved over this one.
pub helper shared_save(key: Str, on.outside_change) {
  live _other_tabs = storage.watch(key, on.outside_change: on.outside_change())

  // What the browser held when it was last read or written.
  pub var text = Storage.get(:local, key)

  // Returns whether the text has changed.
  pub fn read_again() -> Bool {
    found = Storage.get(:local, key)
    if found == @text { return false }
    @text = found
    true
  }

  // Returns whether the browser now holds this text.
  pub fn write(wanted: Str) -> Bool {
    if @text != wanted and Storage.set(:local, key, wanted) { @text = wanted }
    @text == wanted
  }
}
