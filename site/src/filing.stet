// Keeps a village's back issues in the browser.
import json
import storage
import ./archive { Archive }
import ./puzzle { Puzzle }
import ./route { Route }
import ./salvage { readable_routes }
import ./search { story_count }

// Only the routes are saved, and they're walked again to find their stories. This isn't a slot,
// since one that has failed to save stops taking in what other tabs find.
pub helper cabinet(village_id: Str, puzzle: Puzzle) {
  live storage_key = "issues-{village_id}"
  live _other_tabs = storage.watch(@storage_key, on.outside_change: hear_other_tab())

  // What the browser held when it was last read or written.
  var saved = Storage.get(:local, @storage_key) else ""

  // This is only ever added to, so neither a failed save nor another tab can take a story away.
  var archive = Archive(puzzle.fact, puzzle.village(), readable_routes(@saved))

  pub var has_failed = false
  pub live issues = @archive.issues
  pub live total = story_count(puzzle)

  pub fn file(route: Route) {
    // A tab that was frozen hasn't heard what the others found.
    take_in_saved()
    @archive.file(route.spots)
    save()
  }

  // A browser has no lock, so a tab that found something may have saved it over this one's find.
  fn hear_other_tab() {
    known = copy @archive.issues
    take_in_saved()
    if @archive.issues != known { save() }
  }

  fn save() {
    text = json.encode(@archive.issues.map(issue => issue.spots))
    if text != @saved and Storage.set(:local, @storage_key, text) { @saved = text }
    @has_failed = text != @saved
  }

  fn take_in_saved() {
    text = Storage.get(:local, @storage_key) else ""
    if text == @saved { return }
    @saved = text
    @archive.file_all(readable_routes(text))
  }
}
