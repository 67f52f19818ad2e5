// Builds rosters and agreed stays for tests from small pictures, which have a character for each
// night from 1 July.
import time { Date }
import ./agreed { Entry }
import ./nights { Dates }
import ./roster { Host, Puppy, Roster }

pub const first_night = Date { year: 2027, month: 7, day: 1 }

// A puppy's row has an x for each night away, and a host's has its limit for each free night. The
// other nights are dots.
pub fn sketch(puppies: [Str], hosts: [Str], keep_apart: [(Int, Int)] = []) -> Roster {
  Roster {
    puppies: List.filled_by(puppies.size, id => puppy(id, puppies[id])),
    hosts: List.filled_by(hosts.size, id => host(id, hosts[id])),
    keep_apart: keep_apart.map(((a, b)) => ["puppy {a}", "puppy {b}"]),
  }
}

// Renames a sketch's puppies and hosts, which begin as "puppy 0", "host 0" and so on. The new names
// are separated by spaces.
pub fn named(take school: Roster, puppies: Str, hosts: Str) -> Roster {
  for id, name in puppies.words().list() { school.puppies[id].name = name }
  for id, name in hosts.words().list() { school.hosts[id].name = name }
  school
}

// The row for a host who is free all month.
pub fn all_july(limit: Int) -> Text { "{limit}".repeat(31) }

// An entry in the agreed stays. The row has an x for each of its nights.
pub fn agreement(puppy_name: Str, host_name: Str, row: Str) -> Entry {
  dates = marked(row)
  Entry {
    puppy: puppy_name,
    host: host_name,
    first_night: dates[0].first_night,
    last_night: dates[dates.size - 1].last_night,
  }
}

pub fn puppy(id: Int, row: Str) -> Puppy {
  Puppy { name: "puppy {id}", born: Date { year: 2026, month: 7, day: 1 }, away: marked(row) }
}

pub fn host(id: Int, row: Str) -> Host {
  limit = row.trim_chars(".").first_bytes(1).to_int() else 0
  Host { name: "host {id}", limit, free: marked(row), hours_alone: 0 }
}

fn marked(row: Str) -> List<Dates> {
  var dates = List<Dates>()
  for offset, mark in row.bytes {
    night = night_after(offset)
    if mark != '.' { dates.push(Dates { first_night: night, last_night: night }) }
  }

  dates
}

pub fn night_after(offset: Int) -> Date {
  first_night.plus_days(offset) else panic("a sketch is short")
}
