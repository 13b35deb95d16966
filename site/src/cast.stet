// The cards that state each villager's habit in full.
import ./art/portraits { Portrait, color_of }
import ./story { Deed, Rank, Species, Story }
import ./villagers { Villager, misheard, rhyme }
import ./wording { noun }

pub view Cast(villagers: [Villager], tellers: [Villager], story: Story) {
  <ul>
    for villager in Villager.all if villagers.has(villager) {
      <li class.told={tellers.has(villager)}>
        <Portrait villager={villager}/>
        <p>
          <b style.color={color_of(villager)}>"The {villager.title}"</b>
          if tellers.has(villager) { <small>" ✓ told"</small> }
          <span class="habit">{villager.habit}</span>
        </p>
        <Crib villager={villager} story={story}/>
      </li>
    }
  </ul>
}

// The words that a habit works through, so that nothing has to be guessed.
view Crib(villager: Villager, story: Story) {
  match villager {
    :twins => <Chains chains={[animal_ladder()]} link="→" story={story}/>
    :butler => <Chains chains={[Rank.all.map(it => "{it.name}")]} link="→" story={story}/>
    :matchmaker => <Chains chains={[Deed.all.map(it => "{it.name}")]} link="→" story={story}/>
    :poet => <Chains chains={rhyming_pairs} link="⇄" story={story}/>
    :hermit => <Chains chains={misheard_pairs} link="⇄" story={story}/>
    else => {}
  }
}

fn animal_ladder() -> List<Text> { Species.all.map(it => "{it.name}") + ["mega-whale"] }

const rhyming_pairs = pairs(Species.all, rhyme, species => species.name)
const misheard_pairs = pairs(Deed.all, misheard, deed => deed.name)

// Each swap works both ways, so it's listed once, under the word that comes first.
fn pairs<T>(words: [T], partner: fn(T) -> T, name: fn(T) -> Text) -> List<List<Text>> {
  var found = List<List<Text>>()
  for word in words {
    if not found.any(pair => pair.has(name(word))) { found.push([name(word), name(partner(word))]) }
  }

  found
}

// The words that are in the story now stand out.
view Chains(chains: [List<Text>], link: Str, story: Story) {
  in_play = [noun(story.doers.creature, 1), noun(story.others.creature, 1), "{story.deed.name}"]

  <p class="crib">
    for i, chain in chains key i {
      if i > 0 { " " }
      <span class="chain">
        for j, word in chain key j {
          if j > 0 { " {link} " }
          if in_play.has(word) { <mark>{word}</mark> } else { {word} }
        }
        // A line can break just after a chain's box, so its comma has to be inside.
        if i < chains.size - 1 { "," }
      </span>
    }
  </p>
}
