// The rounds of searches. Each looks for an order several times, with other preferences each time.
import ./order { Preferences }
import ./rig { Rig }
import ./search { Prices }

// How many orders are tried in each round.
pub const variations = 16

// The second round is for a change that the first has failed on. It finds every order that the
// first would if no piece were secret, unless that would let one be seen.
pub type Round = first | second

// This is all that the rounds differ in.
pub fn Round.preferences(self, rig: Rig, variation: Int) -> Preferences {
  var chosen = Preferences(rig, variation)
  match self {
    // Secret pieces had better go first, while their covers are free to stay where they're needed.
    :first => chosen.pieces.sort_by(id => not rig.piece(id).is_secret)

    // They take their turn with the rest, and where single steps give up, any way will do.
    :second => chosen.stride_prices = Prices.unhurried(rig.piece_count())
  }

  chosen
}

// Returns the preferences that each order is found with, by round and variation.
pub fn all_preferences(rig: Rig) -> List<List<Preferences>> {
  Round.all.map(round => List.filled_by(variations, it => round.preferences(rig, it)))
}
