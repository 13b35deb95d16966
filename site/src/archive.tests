import ./model { every_line, finished_lines, route_along, small_puzzles }
import ./samples { along }
import ./tales
import ./wording { sentence }

const first_tale = tales.all[0].puzzle()
const puzzles = small_puzzles()

fn after_filing(lines: [List<Spot>]) -> List<(Text, List<Spot>)> {
  archive = Archive(first_tale.fact, first_tale.village(), lines)
  archive.issues.map(issue => (sentence(issue.story), issue.spots))
}

test "a story keeps its place, and the first of its shortest routes" {
  expect after_filing([along("seenwnees"), along("eee"), along("nessene"), along("sennese")]) == [
    ("Four geese carried two vicars at the market", along("nessene")),
    ("One vicar carried two geese at the market", along("eee")),
  ]
}

test "a line that hasn't arrived files nothing" {
  village = first_tale.village()
  expect after_filing(every_line(village).filter(it => it.last() != village.last_door)).is_empty()
  expect after_filing([[]]).is_empty()
}

test "a route with a corner missing, changed or added files nothing" (at: u8, stray: Spot) {
  sound = along("eee")
  var shorter = copy sound, changed = copy sound
  _ = shorter.remove(Int(at) % sound.size)
  changed[Int(at) % sound.size] = stray
  expect after_filing([shorter, sound + [stray]]).is_empty()
  expect after_filing([changed]).is_empty() == (changed != sound)
}

test "any routes are filed as a plain model files them" (which: u8, picks: List<u16>) {
  puzzle = puzzles[Int(which) % puzzles.size]
  village = puzzle.village()
  finished = finished_lines(village)
  drawn = picks.map(pick => {
    spots = finished[Int(pick) % finished.size]
    Issue { story: rumor(puzzle.fact, route_along(village, spots)), spots }
  })

  var archive = Archive(puzzle.fact, village, []), expected = List<Issue>()
  for i, issue in drawn {
    archive.file(issue.spots)
    if drawn[..i].any(earlier => earlier.story == issue.story) { continue }
    rivals = drawn.filter(other => other.story == issue.story)
    fewest = rivals.map(rival => rival.spots.size).min()
    expected.push(rivals.filter(rival => rival.spots.size == fewest)[0])
  }

  expect archive.issues == expected
}
