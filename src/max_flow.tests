// A model of the fullest cover, for schools that are too large to search exhaustively. It only
// works if each puppy is in exactly one group and can live with dogs, and none is raised by a host.
import graph { Network }
import ./exhaustive { includes, suits }
import ./roster { Roster }

pub fn fewest_uncovered(school: Roster) -> Int {
  away = school.puppies.flat_map(puppy => puppy.away)
  first = away.map(dates => dates.first_night.day_number()).min() else return 0
  last = away.map(dates => dates.last_night.day_number()).max() else return 0
  var total = 0
  for night in first..=last { total += fewest_uncovered_on(school, night) }
  total
}

// Each home has a door for each group, which lets only one puppy through.
fn fewest_uncovered_on(school: Roster, night: Int) -> Int {
  puppies = school.puppies.filter(puppy => includes(puppy.away, night))
  (source, sink, first_puppy) = (0, 1, 2)
  var node_count = first_puppy + puppies.size
  var edges = List.filled_by(puppies.size, id => (source, first_puppy + id, 1))
  for host in school.hosts.filter(host => includes(host.free, night)) {
    home = node_count
    node_count += 1 + school.keep_apart.size
    edges.push((home, sink, host.limit))
    for at, group in school.keep_apart {
      door = home + 1 + at
      edges.push((door, home, 1))
      for id, puppy in puppies {
        if group.has(puppy.name) and suits(host, puppy, night) {
          edges.push((first_puppy + id, door, 1))
        }
      }
    }
  }

  network = Network.from_edges(node_count, edges.map(((from, to, _)) => (from, to)))
    else panic("every node was counted")
  puppies.size - network.max_flow(source, sink, edges.map(((_, _, width)) => u32(width))).total
}
