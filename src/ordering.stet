// Orders decisions by repeatedly taking the lowest id whose grounds have all been taken.
import sorted { SortedMap }

// For each decision, those that it relies on.
pub type Reliances = Map<Int, Set<Int>>

// For each decision, how many were taken before it.
pub type Places = Map<Int, Size>

pub spec fn precedes(places: Places, first: Int, second: Int) -> Bool {
  places.get(first) is some(earlier) and places.get(second) is some(later) and earlier < later
}

pub spec fn has_pair(sets: Map<Int, Set<Int>>, key: Int, member: Int) -> Bool {
  sets.get(key) is some(set) and set.has(member)
}

// The decision's grounds are all among the first `count` that were taken.
spec fn is_free_after(reliances: Reliances, places: Places, id: Int, count: Int) -> Bool {
  every ground: Int {
    if has_pair(reliances, id, ground) { places.get(ground) is some(place) and place < count }
  }
}

pub spec fn has_grounds_first(reliances: Reliances, places: Places) -> Bool {
  every id, place in places { is_free_after(reliances, places, id, place) }
}

// No decision was taken while one with a lower id could have been.
pub spec fn has_lowest_first(reliances: Reliances, places: Places) -> Bool {
  every id, place in places {
    every other, _ in reliances {
      if other < id and is_free_after(reliances, places, other, place) {
        precedes(places, other, id)
      }
    }
  }
}

// Each of these decisions relies on one of them, so none can be taken.
pub data Circle { ids: List<Int> }

pub fn places_of(reliances: Reliances) -> Places fails Circle {
  proved require every _, grounds in reliances {
    every ground in grounds { reliances.has(ground) }
  }

  claim if succeeds {
    every id: Int { result.has(id) == reliances.has(id) }
  }

  claim if succeeds {
    has_grounds_first(reliances, result) and has_lowest_first(reliances, result)
  }

  claim if fails Circle(circle) {
    not circle.ids.is_empty() and every id in circle.ids {
      any ground in circle.ids { has_pair(reliances, id, ground) }
    }
  }

  dependents = dependents_of(reliances)
  var places: Places = Map(), free: SortedMap<Int, ()> = SortedMap.new()
  add_all(edit free, reliances.keys().filter(id => reliances[id].is_empty()))
  while free.pop_first() is some(lowest) {
    invariant free.is_valid()
    invariant every id: Int { free.has(id) == can_be_taken(reliances, places, id) }
    invariant every id, place in places { reliances.has(id) and place < places.size }
    invariant has_grounds_first(reliances, places)
    invariant has_lowest_first(reliances, places)

    spec earlier = places
    prove can_be_taken(reliances, places, lowest.key)
    prove every id: Int {
      free.has(id) == (id != lowest.key and can_be_taken(reliances, earlier, id))
    }

    prove every id: Int {
      if free.has(id) { lowest.key < id }
    }

    places[lowest.key] = places.size
    add_all(edit free, freed_by(reliances, dependents, places, lowest.key))
  }

  left = reliances.keys().filter(id => not places.has(id))
  prove every id: Int { left.has(id) == (reliances.has(id) and not places.has(id)) }
  prove every id in left { not free.has(id) }
  prove every id in left { not has_grounds_taken(reliances, places, id) }
  if not left.is_empty() { fail Circle { ids: left } }
  places
}

spec fn has_grounds_taken(reliances: Reliances, places: Places, id: Int) -> Bool {
  every ground: Int {
    if has_pair(reliances, id, ground) { places.has(ground) }
  }
}

spec fn can_be_taken(reliances: Reliances, places: Places, id: Int) -> Bool {
  reliances.has(id) and not places.has(id) and has_grounds_taken(reliances, places, id)
}

fn freed_by(
  reliances: Reliances,
  dependents: Map<Int, Set<Int>>,
  places: Places,
  taken: Int,
) -> List<Int> {
  proved require every id: Int {
    has_pair(dependents, taken, id) == has_pair(reliances, id, taken)
  }

  claim every id: Int {
    result.has(id) == (has_pair(reliances, id, taken) and has_grounds_taken(reliances, places, id))
  }

  affected = dependents.get(taken) else return []
  affected.keys().filter(id => reliances[id].all(ground => places.has(ground)))
}

fn add_all(edit free: SortedMap<Int, ()>, ids: [Int]) {
  proved require free.is_valid()
  claim free.is_valid()
  claim every id: Int { free.has(id) == ((old free).has(id) or ids.has(id)) }

  for id in ids { _ = free.put(id, ()) }
}

fn dependents_of(reliances: Reliances) -> Map<Int, Set<Int>> {
  claim every id: Int {
    every ground: Int {
      has_pair(result, ground, id) == has_pair(reliances, id, ground)
    }
  }

  var dependents = Map<Int, Set<Int>>()
  for id, grounds in reliances {
    invariant every each: Int {
      every other: Int {
        has_pair(dependents, other, each)
          == (not _rest.has(each) and has_pair(reliances, each, other))
      }
    }

    add_dependent(edit dependents, id, grounds)
  }

  dependents
}

fn add_dependent(edit dependents: Map<Int, Set<Int>>, id: Int, grounds: Set<Int>) {
  claim every each: Int {
    every other: Int {
      has_pair(dependents, other, each)
        == (has_pair(old dependents, other, each) or (each == id and grounds.has(other)))
    }
  }

  for ground in grounds {
    invariant every each: Int {
      every other: Int {
        has_pair(dependents, other, each)
          == (has_pair(old dependents, other, each)
            or (each == id and grounds.has(other) and not _rest.has(other)))
      }
    }

    dependents.get_or_insert(ground, Set()).add(id)
  }
}
