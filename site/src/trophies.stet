// The dares that have been won, which are saved in this browser.
import json { Json }
import storage
import ./rules/dares { Dare }

data Trophies { won: List<Dare> = [] }
Trophies is Json

live slot = storage.slot("trophies", Trophies {})

pub fn is_won(dare: Dare) -> Bool { @slot.value.won.has(dare) }

pub fn remember(won: [Dare]) {
  if won.is_empty() { return }
  @slot.change(saved => saved.won = Dare.all.filter(dare => saved.won.has(dare) or won.has(dare)))
}
