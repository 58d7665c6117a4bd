// Finds which trains are related, by the arrivals that each departure names.
import graph
import ./clock
import ./timetable { Train, mistake }

spec fn feeds(arrival: Train, departure: Train) -> Bool {
  arrival.event is :arrive and departure.formed_from.has(arrival.name)
}

// Choosing some of the trains, and not all, always parts a departure from an arrival that it names.
pub spec fn are_linked(trains: [Train]) -> Bool {
  opaque
  every chosen: [Train] {
    if parts_none(trains, chosen) {
      every a in trains {
        every b in trains { chosen.has(a) == chosen.has(b) }
      }
    }
  }
}

spec fn parts_none(trains: [Train], chosen: [Train]) -> Bool {
  every a in trains {
    every b in trains {
      if feeds(a, b) { chosen.has(a) == chosen.has(b) }
    }
  }
}

pub proof fn linked_in_any_order(trains: [Train], reordered: [Train]) {
  require are_linked(trains) and is_permutation(reordered, trains)
  claim are_linked(reordered)
}

// Each group of related trains is at the position of its first train. The other lists are empty.
pub fn split(trains: [Train]) -> List<List<Train>> {
  claim if succeeds {
    every members in result { are_linked(members) }
  }

  links = find_links(trains)
  firsts = first_linked(trains.size, links)
  var groups = List.filled(trains.size, List<Train>())
  for index, train in trains {
    invariant every each: Train {
      groups.sum(members => members.count_of(each)) == trains[..index].count_of(each)
    }

    invariant every first, members in groups {
      every member in members {
        any done in 0..index { firsts[done] == first and trains[done] == member }
      }
    }

    groups[firsts[index]].push(train)
  }

  prove every first, members in groups { are_linked(members) } by {
    group_is_linked(trains, links, firsts, first, members)
  }

  groups
}

// The positions in the timetable of a departure, and of an arrival that it names.
data Link { arrival: Size, departure: Size }

fn find_links(trains: [Train]) -> List<Link> {
  claim if succeeds {
    every link in result { is_link(trains, link) }
  }

  var arrivals = Map<Text, Size>(), links = List<Link>()
  for index, train in trains {
    invariant every name, at in arrivals {
      at < index and trains[at].event is :arrive and trains[at].name == name
    }

    if train.event is :arrive { arrivals[train.name] = index }
  }

  for departure, train in trains {
    for name in train.formed_from {
      arrival = arrivals.get(name) else fail mistake(train, "no train called {name} arrives")
      check_arrives_first(trains[arrival], train)
      links.push(Link { arrival, departure })
    }
  }

  links
}

spec fn is_link(trains: [Train], link: Link) -> Bool {
  link.arrival < trains.size
    and link.departure < trains.size
    and feeds(trains[link.arrival], trains[link.departure])
}

fn check_arrives_first(arrival: Train, departure: Train) {
  if arrival.time <= departure.time { return }
  fail mistake(
    departure,
    "{departure.name} leaves before {arrival.name} arrives at {clock.format_time(arrival.time)}"
      + " (write 0:10 of the next day as 24:10)",
  )
}

// For each position, the first one that a chain of links leads to.
fn first_linked(count: Size, links: [Link]) -> List<Size> {
  proved require every link in links { link.arrival < count and link.departure < count }
  claim result.size == count and agrees_across(links, result)

  // It puts together only what the links do: any marking that they keep is the same at both.
  claim every marks: [Size] {
    if marks.size == count and agrees_across(links, marks) {
      every index, first in result { first < count and marks[first] == marks[index] }
    }
  }

  var sets = graph.UnionFind.new()
  for at, link in links {
    invariant every done in links[..at] {
      sets.smallest_in_set(done.arrival) == sets.smallest_in_set(done.departure)
    }

    invariant every marks: [Size] {
      if marks.size == count and agrees_across(links, marks) {
        every index in 0..count { marks[sets.smallest_in_set(index)] == marks[index] }
      }
    }

    _ = sets.union(link.departure, link.arrival)
  }

  sets.labels(count)
}

spec fn agrees_across(links: [Link], marks: [Size]) -> Bool {
  every link in links { marks.get(link.arrival) == marks.get(link.departure) }
}

// A choice that parted none of the group's links gives a marking for `first_linked`'s claim.
proof fn group_is_linked(
  trains: [Train],
  links: [Link],
  firsts: [Size],
  first: Int,
  members: [Train],
) {
  require every link in links { is_link(trains, link) }
  require firsts.size == trains.size and agrees_across(links, firsts)
  require every marks: [Size] {
    if marks.size == trains.size and agrees_across(links, marks) {
      every index, leader in firsts { leader < trains.size and marks[leader] == marks[index] }
    }
  }

  require every index, train in trains {
    if firsts[index] == first { members.has(train) }
  }

  require every member in members {
    any index, train in trains { firsts[index] == first and train == member }
  }

  claim are_linked(members)

  prove every chosen: [Train] {
    if parts_none(members, chosen) {
      every a in members {
        every b in members { chosen.has(a) == chosen.has(b) }
      }
    }
  } by {
    marks = range_list(0, trains.size)
      .map(index => if firsts[index] == first and chosen.has(trains[index]) {
        Size(1)
      } else {
        Size(0)
      })

    prove marks.size == trains.size
    prove agrees_across(links, marks)
    prove every index, train in trains {
      if firsts[index] == first { chosen.has(train) == (marks.get(first) == some(1)) }
    }
  }
}
