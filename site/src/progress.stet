// The list of the player's wins, and the rules for adding to it. wins.stet keeps it in the browser.
import json { Json }
import ./challenge { Challenge }
import ./edition { Edition }

// A village and each of its dares are won separately, and each is listed by its own id.
pub data Progress { won: List<Text> = [] }
pub Progress is Json { is_saved = true }

// Whether the village's own headline has been printed. Winning a dare there doesn't count.
pub fn Progress.has_won_village(self, edition: Edition) -> Bool { @won.has(edition.id()) }

// Whether this very puzzle has been won, be it a dare or a village's own.
pub fn Progress.has_won_challenge(self, challenge: Challenge) -> Bool { @won.has(challenge.id()) }

pub fn Progress.add_win(edit self, challenge: Challenge) {
  // Every kind of village is recorded, no earlier win is lost, and no other village gains one. A
  // dare's win counts for no village.
  claim every other: Edition {
    @has_won_village(other)
      == (old @has_won_village(other) or (other == challenge.edition and not challenge.is_dare()))
  }

  // A dare is recorded too, none loses its win, and a village's win counts for no dare.
  claim @has_won_challenge(challenge)
  claim every other: Challenge {
    if old @has_won_challenge(other) or other.is_dare() != challenge.is_dare() {
      @has_won_challenge(other) == old @has_won_challenge(other)
    }
  }

  if not @has_won_challenge(challenge) { @won.push(challenge.id()) }
}

pub fn Progress.with_wins_of(self, other: Progress) -> Progress {
  // No win on either list is lost, and none is made up.
  claim every id: Text { result.won.has(id) == (@won.has(id) or other.won.has(id)) }

  Progress { won: @won + other.lacking_in(self).won }
}

pub fn Progress.lacking_in(self, other: Progress) -> Progress {
  listed = Set.of(other.won)
  Progress { won: @won.filter(id => not listed.has(id)) }
}
