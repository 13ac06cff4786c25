part of mixture

spec fn are_made_from(sources: [Source], paces: [Pace], decks: [Deck]) -> Bool {
  paces.size == sources.size and decks.size == sources.size and every i, source in sources {
    not source.is_negative()
      and decks[i].size == source.size
      and paces[i].weight == source.weight
      and paces[i].turns == source.turns()
  }
}

// Where a record is in the order that the key picks.
spec fn place_of(deck: Deck, key: u64, record: Int) -> Int {
  opaque

  require 0 <= record < deck.size
  claim 0 <= result < deck.size and deck.order(key)[result] == record

  proof shuffle.no_record_is_missed(deck, key, record)

  deck.order(key).find(record) else 0
}

proof fn place_is_found(deck: Deck, key: u64, place: Int) {
  require 0 <= place < deck.size

  spec record = deck.order(key)[place]
  claim 0 <= record < deck.size and place_of(deck, key, record) == place

  spec found = place_of(deck, key, record)
  if found != place { shuffle.no_record_is_repeated(deck, key, found, place) }
}
