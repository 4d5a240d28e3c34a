// Orders decisions 0 to 5. In each pair, the first relies on the second.
fn order(pairs: [(Int, Int)]) -> List<Int> {
  var reliances: Reliances = Map.of([3, 5, 0, 4, 1, 2], id => (id, Set<Int>()))
  for (id, ground) in pairs { reliances[id].add(ground) }
  places = places_of(reliances)
  places.keys().sorted_by(id => places[id])
}

expect places_of(Map()).is_empty()
expect order([(1, 0), (4, 1), (4, 3)]) == [0, 1, 2, 3, 4, 5]

test "a decision follows a later ground at once, ahead of higher ids" {
  expect order([(0, 3), (1, 0), (3, 2), (4, 2)]) == [2, 3, 0, 1, 4, 5]
}

test "a later ground isn't moved ahead of lower ids" {
  expect order([(0, 5), (1, 3)]) == [2, 3, 1, 4, 5, 0]
}

test "decisions in a circle have no order" {
  expect order([(2, 2)]) fails Circle { ids: [2] }
  expect order([(1, 4), (4, 3), (3, 1), (1, 0)]) fails Circle { ids: [3, 4, 1] }
}

type SmallId = Int where 0 <= it <= 5

test "the order is that of a plain search for the lowest id" (drawn: List<(SmallId, SmallId)>) {
  // Many pairs nearly always form a circle, so they're added one at a time.
  var pairs = List<(Int, Int)>()
  for (dependent, ground) in drawn {
    pairs.push((dependent, ground))
    var taken = List<Int>()
    while [0, 1, 2, 3, 4, 5].find_where(id => {
      not taken.has(id) and pairs.all(pair => pair.0 != id or taken.has(pair.1))
    }) is some(lowest) {
      taken.push(lowest)
    }

    if taken.size == 6 {
      expect order(pairs) == taken
    } else {
      expect order(pairs) fails Circle { .. }
      _ = pairs.pop()
    }
  }
}
