// Names each puzzle, so that it can go in a link and in the list of wins.
import random
import time { Date }
import ./generator { Scale, generate }
import ./puzzle { Puzzle, order_matters }
import ./search { has_order_trap }
import ./tales

pub const tale_count = 10

pub type TaleNumber = Int where 1 <= it <= tale_count
pub type Edition = tale(TaleNumber) | daily(Date) | random(scale: Scale, seed: Int)

pub fn every_tale() -> List<Edition> { List.filled_by(tale_count, i => Edition.tale(i + 1)) }

// Draws seeds until one gives a village where the order matters. The choosing is done here and not
// in the generator, so that every link still gives the puzzle that it always gave.
pub fn random_edition(scale: Scale, luck: Int) -> Edition {
  claim result is :random(size, _) and size == scale
  claim order_matters(result.puzzle())

  var rng = random.new(luck)
  loop {
    edition = Edition.random(scale, rng.below(1_000_000))
    if has_order_trap(edition.puzzle()) { return edition }
  }
}

pub fn Edition.puzzle(self) -> Puzzle {
  match self {
    :tale(number) => tales.all[number - 1].puzzle()
    :daily(date) => generate(:village, date.year * 10_000 + Int(date.month) * 100 + date.day)
    :random(scale, seed) => generate(scale, seed)
  }
}

pub fn Edition.title(self) -> Text {
  match self {
    :tale(number) => "No. {number}: {tales.all[number - 1].title}"
    :daily(date) => "The Daily Rumor, {date}"
    :random(scale, seed) => "The {scale.name} of {place_name(seed)}"
  }
}

fn place_name(seed: Int) -> Text {
  prefixes = ["Much", "Little", "Nether", "Upper", "Great", "Long", "Chipping"]
  names = ["Muttering", "Tattle", "Blather", "Earshot", "Prattle", "Hearsay", "Natter", "Whisper"]
  "{prefixes[seed.floor_mod(prefixes.size)]} {names[seed.floor_mod(names.size)]}"
}

pub fn Edition.id(self) -> Text {
  match self {
    :tale(number) => "tale-{number}"
    :daily(date) => "daily-{date}"
    :random(scale, seed) => "{scale.name}-{seed}"
  }
}

pub fn Edition.link(self) -> Href { "/?village={@id()}" }

pub fn Edition.from_id(id: Str) -> Edition? {
  (kind, some(rest)) = id.cut('-') else return none
  match kind {
    "tale" => Edition.tale(try TaleNumber.of(try rest.to_int()))
    "daily" => Edition.daily(try Date.parse(rest))
    else => Edition.random(try Scale.from_name(kind), try rest.to_int())
  }
}
