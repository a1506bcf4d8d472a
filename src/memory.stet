// The new translation memory, in which a client's identical pairs are combined.
import json { Json }
import ./archive { Metadata }

// One language of a pair. `content` is what goes inside its <seg>.
pub data Half { language: Text, content: Text }

// A sentence pair, or a paragraph that stayed whole. The source comes first.
pub data Pair { is_whole: Bool, halves: List<Half> }

// What all the pieces of one paragraph share. `sides` has an item for each half of a pair.
pub data Origin { client: Text?, metadata: Metadata, sides: List<Metadata> }

// Where a pair stood, with all that it takes to join the paragraph again.
pub data Place {
  file: Text,
  paragraph: Int,
  id: Text?,
  piece: Int,  // counted from 1
  pieces: Int,
  previous: Text?,  // the source text of its neighbors in the paragraph
  next: Text?,
  space_before: List<Text>,  // for each language
  space_after: List<Text>,
}

pub Place is Json

pub data Occurrence { origin: Frozen<Origin>, place: Place }

// Nobody knows whether two pairs with no client are the same client's, so each gets its own number.
pub type Owner = client(Text) | unknown(Size)

pub data Key { owner: Owner, pair: Pair }

pub data Filing { key: Key, occurrence: Occurrence }

// The entries are in the order of their first occurrences.
pub type Memory {
  pub readonly entries: Map<Key, List<Occurrence>>,
  pub readonly filings: ProofOnly<List<Filing>>,  // all that was ever added, in order
}
  // The entries hold each occurrence that was added, once, and no other.
  claim every key: Key {
    identical(
      @entries.get(key) else [],
      @filings.filter(filing => filing.key == key).map(filing => filing.occurrence),
    )
  }
  // A client's entry holds only that client's work, and work with no client is never combined.
  claim every key, occurrences in @entries {
    match key.owner {
      :client(name) => occurrences.size > 0 and occurrences.all(each => each.origin.client == name)
      :unknown(number) =>
        number < @entries.size and occurrences.size == 1 and occurrences[0].origin.client is none
    }
  }

pub fn Memory.new() -> Memory { Memory { entries: Map(), filings: proof_only([]) } }

fn Memory.owner_for(self, occurrence: Occurrence) -> Owner {
  if occurrence.origin.client is some(name) { :client(name) } else { :unknown(@entries.size) }
}

pub fn Memory.add(edit self, pair: Pair, occurrence: Occurrence) {
  // The occurrence is filed under this very pair, and nothing else changes.
  spec home = Key { owner: (old self).owner_for(occurrence), pair }
  claim @entries.get(home) == ((old @entries).get(home) else []) + [occurrence]
  claim every other: Key {
    other == home or @entries.get(other) == (old @entries).get(other)
  }

  claim identical(@filings, old @filings + [Filing { key: home, occurrence }])

  key = Key { owner: @owner_for(occurrence), pair }
  @filings = proof_only(@filings + [Filing { key, occurrence }])
  @entries.get_or_insert(key, []).push(occurrence)
}
