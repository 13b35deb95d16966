// Keeps a village's back issues in the browser.
import json
import ./archive { Archive }
import ./puzzle { Puzzle }
import ./route { Route }
import ./salvage { readable_routes }
import ./search { story_count }
import ./shared_save { shared_save }

// Only the routes are saved, and they're walked again to find their stories.
pub helper cabinet(village_id: Str, puzzle: Puzzle) {
  live store = shared_save("issues-{village_id}", on.outside_change: if take_in() { save() })

  // This is only ever added to, so neither a failed save nor another tab can take a story away.
  // Unlike the ticks, the issues therefore stay in an open tab when the site's data is cleared.
  var archive = Archive(puzzle.fact, puzzle.village(), readable_routes(@store.text else ""))

  pub var has_failed = false
  pub live issues = @archive.issues
  pub live total = story_count(puzzle)

  pub fn file(route: Route) {
    _ = take_in()
    @archive.file(route.spots)
    save()
  }

  // Returns whether another tab has found something, and so may have saved over this one's finds.
  fn take_in() -> Bool {
    if not @store.read_again() { return false }
    known = copy @archive.issues
    @archive.file_all(readable_routes(@store.text else ""))
    @archive.issues != known
  }

  // A failure shows under this village's map. A win's is a toast, since wins belong to no one map.
  fn save() {
    @has_failed = not @store.write(json.encode(@archive.issues.map(it => it.spots)))
  }
}
