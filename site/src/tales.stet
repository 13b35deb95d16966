// The ten villages that were laid out by hand, from the gentlest to the hardest.
import ./puzzle { Puzzle }
import ./route { from_directions }
import ./story { Story, animals, people }
import ./village { from_plan }
import ./villagers { Villager }

// No headline is written down, since it's whatever the directions make of the fact.
pub data Tale { title: Text, fact: Story, cast: List<Villager>, plan: Text, directions: Text }

pub fn Tale.puzzle(self) -> Puzzle {
  solution = from_directions(from_plan(@plan, @cast), @directions) catch _ {
    panic("a tale's directions aren't a legal route")
  }

  Puzzle(@fact, solution)
}

pub const all: List<Tale> = [
  Tale {
    title: "Pass It On",
    fact: Story(people(1, :vicar), :carried, animals(2, :hare), :market),
    cast: [:baker, :widow, :twins],
    plan: """
      +-1-+-+
      | | | |
      W-+-3-X
      | | | |
      +-2-+-+
      """,
    directions: "nessene",
  },
  Tale {
    title: "Don't Tell the Widow",
    fact: Story(animals(6, :hog), :watched, people(1, :farmer), :barn),
    cast: [:widow, :twins, :baker],
    plan: """
      W-+-2-+
      | | | |
      +-1-+-+
      |   | |
      3-+-+-X
      """,
    directions: "sseenness",
  },
  Tale {
    title: "The Second Post",
    fact: Story(people(1, :mayor), :carried, animals(3, :frog), :pond),
    cast: [:baker, :postman, :widow],
    plan: """
      W-1-+-+
      | | | |
      +-+-2-+
      | | | |
      +-3-+-X
      """,
    directions: "sseenwneess",
  },
  Tale {
    title: "Rhyme and Reason",
    fact: Story(people(1, :farmer), :carried, animals(2, :hare), :barn),
    cast: [:poet, :twins, :widow, :baker],
    plan: """
      +-+-2-X
      | | | |
      +-1-+-+
      | | | |
      W-+-3-4
      """,
    directions: "eenwwneee",
  },
  Tale {
    title: "Hats Off",
    fact: Story(people(1, :vicar), :missed, animals(3, :frog), :pond),
    cast: [:hatter, :widow, :twins, :baker, :poet],
    plan: """
      +-4-+-5-+
      | | | | |
      W-1-+-2-X
      | | | | |
      +-+-3-+-+
      """,
    directions: "seeenwwneees",
  },
  Tale {
    title: "Speak Up, Dear",
    fact: Story(people(1, :mayor), :watched, animals(2, :fox), :market),
    cast: [:hermit, :matchmaker, :widow, :poet, :postman],
    plan: """
      W-1-+-4-+
      | | | | |
      +-+-3-2-+
      | | | | |
      5-+-+-+-X
      """,
    directions: "sseenwneeess",
  },
  Tale {
    title: "Last Orders",
    fact: Story(people(1, :mayor), :missed, animals(2, :hog), :barn),
    cast: [:landlady, :butler, :widow, :hermit, :twins, :baker],
    plan: """
      +-2-+-+-X
      | | | | |
      +-+-3 5-+
      |   | | |
      +-6-+-1-+
      | | | | |
      W-+-4-+-+
      """,
    directions: "eeeenwwnwwneeesen",
  },
  Tale {
    title: "Show Your Working",
    fact: Story(people(2, :farmer), :watched, animals(5, :snail), :pond),
    cast: [:teacher, :baker, :postman, :widow, :poet, :hatter],
    plan: """
      +-+-3-+-5
      | | | | |
      W-2-+-+-+
      | |   | |
      +-+-1-4-X
      | | | | |
      +-6-+-+-+
      """,
    directions: "sseeennwwneeess",
  },
  Tale {
    title: "All at Sea",
    fact: Story(people(1, :vicar), :carried, animals(2, :snail), :pond),
    cast: [:sailor, :stargazer, :poet, :twins, :widow, :matchmaker, :hermit],
    plan: """
      W-+-4-+-6
      | | | | |
      +-1-+-5-+
      | | | | |
      +-+ 3-2-+
      | | | | |
      7-+-+-+-X
      """,
    directions: "ssesenenwwneeesss",
  },
  Tale {
    title: "Hold the Front Page",
    fact: Story(people(1, :mayor), :carried, animals(3, :hare), :market),
    cast: [:baker, :widow, :twins, :poet, :hatter, :hermit, :landlady, :stargazer, :butler],
    plan: """
      +-9-+-7-+
      | | | | |
      +-5-+-3-+
      | | | | |
      W-+-4-2-X
      | | | | |
      +-1-6-+-8
      """,
    directions: "nneeesswnwsseeen",
  },
]
