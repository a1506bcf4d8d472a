type Client = acme | bolt
type Greeting = hello | goodbye
data Added { client: Client?, source: Greeting, target: Greeting }

fn add_all(all: [Added]) -> Memory {
  var memory = Memory.new()
  for paragraph, added in all {
    metadata = Metadata { attributes: Map(), details: [] }
    client: Text? = added.client?.name
    origin = Frozen.of(Origin { client, metadata, sides: [metadata, metadata] })
    halves: List<Half> = [
      Half { language: "en", content: added.source.name },
      Half { language: "de", content: added.target.name },
    ]
    place = Place {
      file: "a",
      paragraph,
      id: none,
      piece: 1,
      pieces: 1,
      previous: none,
      next: none,
      space_before: [],
      space_after: [],
    }

    memory.add(Pair { is_whole: false, halves }, Occurrence { origin, place })
  }

  memory
}

test "pairs are combined exactly when they're identical and have the same client" (
  all: List<Added>,
) {
  var groups = List<List<Int>>()
  for index, added in all {
    if added.client is not none
        and edit groups.first_where(group => all[group[0]] == added) is some(group) {
      group.push(index)
    } else {
      groups.push([index])
    }
  }

  expect add_all(all).entries.values().map(found => found.map(one => one.place.paragraph)) == groups
}
