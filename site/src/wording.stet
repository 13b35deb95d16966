// Puts a story into words.
import ./story { Count, Creature, Party, Story }

const number_names: List<Text> = [
  "one", "two", "three", "four", "five", "six", "seven", "eight", "nine", "ten", "eleven", "twelve",
  "thirteen", "fourteen", "fifteen", "sixteen", "seventeen", "eighteen", "nineteen", "twenty",
]

// A part of a sentence, and whether another story has something else in that part.
pub data Phrase { text: Text, differs: Bool }

pub fn sentence(story: Story) -> Text { phrases(story, story).map(phrase => phrase.text).join(" ") }

// The story has a word that the other lacks. To be sober or bareheaded takes no word.
pub spec fn says_more(story: Story, other: Story) -> Bool {
  story.deed != other.deed
    or story.place != other.place
    or party_says_more(story.doers, other.doers)
    or party_says_more(story.others, other.others)
}

spec fn party_says_more(party: Party, other: Party) -> Bool {
  party.count != other.count
    or party.creature != other.creature
    or (party.is_tipsy and not other.is_tipsy)
    or (party.has_hats and not other.has_hats)
}

// The sentence's parts, in order. A noun that's only plural in one story doesn't differ, since
// it's the number that does.
pub fn phrases(story: Story, compared: Story) -> List<Phrase> {
  claim result.any(phrase => phrase.differs) == says_more(story, compared)

  var parts = party_phrases(story.doers, compared.doers)
  parts[0].text = capitalized(parts[0].text)
  parts.push(Phrase { text: story.deed.name, differs: story.deed != compared.deed })
  parts.append(party_phrases(story.others, compared.others))
  parts.push(Phrase { text: story.place.phrase, differs: story.place != compared.place })
  parts
}

fn party_phrases(party: Party, compared: Party) -> List<Phrase> {
  claim result.any(phrase => phrase.differs) == party_says_more(party, compared)

  var parts = List<Phrase>()
  parts.push(Phrase { text: number_name(party.count), differs: party.count != compared.count })
  if party.is_tipsy {
    parts.push(Phrase { text: "tipsy", differs: not compared.is_tipsy })
  }

  name = noun(party.creature, party.count)
  parts.push(Phrase { text: name, differs: party.creature != compared.creature })
  if party.has_hats {
    hats = if party.count == 1 { "in a top hat" } else { "in top hats" }
    parts.push(Phrase { text: hats, differs: not compared.has_hats })
  }

  parts
}

pub fn noun(creature: Creature, count: Count) -> Text {
  match creature {
    :person(rank) => if count == 1 { rank.name } else { "{rank.name}s" }
    :animal(animal) => {
      name = if count == 1 { animal.species.name } else { animal.species.plural }
      "mega-".repeat(animal.megas) + name
    }
  }
}

fn number_name(count: Count) -> Text {
  if count <= number_names.size { number_names[count - 1] } else { "{count}" }
}

fn capitalized(word: Str) -> Text { word[..1].upper_ascii() + word[1..] }
