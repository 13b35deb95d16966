// A village's back issues: the stories that the player has brought to its Gazette.
import ./puzzle { rumor, story_after }
import ./route { is_legal, retrace }
import ./story { Story }
import ./village { Spot, Village }

pub data Issue { story: Story, spots: List<Spot> }

spec fn arrives(village: Village, spots: [Spot]) -> Bool {
  is_legal(village, spots) and spots.last() == village.last_door
}

// The issues are in the order that they were first found.
pub type Archive { fact: Story, village: Village, pub readonly issues: List<Issue> }
  // Every back issue is what a legal route through this village really prints.
  claim every issue in @issues {
    arrives(@village, issue.spots) and issue.story == story_after(@fact, @village, issue.spots)
  }
  // No story is filed twice.
  claim every later in 0..@issues.size {
    every earlier in 0..later { @issues[earlier].story != @issues[later].story }
  }

pub fn Archive.new(fact: Story, village: Village, saved: [List<Spot>]) -> Archive {
  claim result.fact == fact and identical(result.village, village)

  // Whatever else is damaged, each sound route's story is filed. Nothing unfound is given away.
  claim every spots in saved { result.holds_story_of(spots) }
  claim every issue in result.issues { saved.has(issue.spots) }

  var archive = Archive { fact, village, issues: [] }
  archive.file_all(saved)
  archive
}

pub fn Archive.file_all(edit self, saved: [List<Spot>]) {
  claim @fact == old @fact and identical(@village, old @village)
  claim keeps_stories(old @issues, @issues)
  claim every spots in saved { @holds_story_of(spots) }
  claim every issue in @issues { (old @issues).has(issue) or saved.has(issue.spots) }

  for spots in saved { @file(spots) }
}

// Files what a line prints, if it prints anything. It may be unfinished, or a damaged save.
pub fn Archive.file(edit self, spots: [Spot]) {
  spec before = old @issues
  spec printed = story_after(old @fact, old @village, spots)
  claim @fact == old @fact and identical(@village, old @village)

  // The story is on file afterward, and only a new one adds an issue.
  claim @holds_story_of(spots)
  claim if arrives(@village, spots) and every issue in before { issue.story != printed } {
    @issues.size == before.size + 1 and @issues[before.size].spots == spots
  } else {
    @issues.size == before.size
  }

  // An issue's route gives way just to one with fewer lanes that prints the same.
  claim every i, issue in before {
    if arrives(@village, spots) and issue.story == printed and spots.size < issue.spots.size {
      @issues[i].spots == spots
    } else {
      @issues[i].spots == issue.spots
    }
  }

  // Whatever the line, no story is lost or loses its place.
  claim keeps_stories(before, @issues)

  route = retrace(@village, spots)
  if route.spots != spots or not route.has_arrived() { return }
  issue = Issue { story: rumor(@fact, route), spots }
  match @issues.find_where(filed => filed.story == issue.story) {
    some(at) => if spots.size < @issues[at].spots.size { @issues[at] = issue }
    none => @issues.push(issue)
  }
}

spec fn Archive.holds_story_of(self, spots: [Spot]) -> Bool {
  not arrives(@village, spots)
    or any issue in @issues { issue.story == story_after(@fact, @village, spots) }
}

spec fn keeps_stories(before: [Issue], after: [Issue]) -> Bool {
  before.size <= after.size and every i in 0..before.size { after[i].story == before[i].story }
}
