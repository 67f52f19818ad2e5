// The school's puppies and hosts, as its file lists them. roster_file.stet reads that file.
import json { Json }
import time { Date }
import ./names { Name }
import ./nights { Dates }

// Positions in the roster's lists.
pub type PuppyId = Size
pub type HostId = Size

pub type HoursPerDay = Int where 0 <= it <= 24
pub type Limit = Int where it >= 0
pub type Company = cats | dogs | small_pets | small_children

pub data Puppy {
  name: Name,
  born: Date,
  away: List<Dates>,
  cannot_live_with: List<Company> = [],
  needs_fenced_garden: Bool = false,
  raised_by: Text? = none,  // The host that it lives with whenever it isn't away.
}

pub spec fn Puppy.is_away(self, night: Int) -> Bool { @away.any(dates => dates.has(night)) }

pub data Host {
  name: Name,
  limit: Limit,  // The most guests on any one night. The host's own puppies aren't guests.
  free: List<Dates>,
  hours_alone: HoursPerDay,  // The longest that a puppy would be left.
  lives_with: List<Company> = [],
  has_fenced_garden: Bool = false,
}

pub data Roster {
  puppies: List<Puppy>,
  hosts: List<Host>,
  keep_apart: List<List<Name>> = [],  // No two puppies in a group may share a home.
}

pub Roster is Json

// What the report has in place of a host's name on a night with no host.
pub const uncovered_flag = "UNCOVERED"
