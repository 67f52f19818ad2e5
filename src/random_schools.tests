// Draws schools and agreed stays for tests. A seed always gives the same ones.
import random
import ./agreed { Entry }
import ./exhaustive { must_part }
import ./nights { Dates }
import ./roster { Company, Host, Puppy, Roster }
import ./sketches { host, night_after, puppy, sketch }

// A crowded school, whose hosts' dates are full of holes.
pub fn random_school(seed: u64, puppy_count: Size, host_count: Size, night_count: Size) -> Roster {
  var rng = random.new(seed)
  var pairs = List<(Int, Int)>()
  for a in 0..puppy_count {
    for b in 0..a {
      if rng.chance(0.25) { pairs.push((a, b)) }
    }
  }

  var school = sketch([], [], pairs)
  for id in 0..puppy_count {
    school.puppies.push(puppy(id, random_row(edit rng, "x", night_count)))
    if rng.chance(0.4) { school.puppies[id].cannot_live_with = [:cats] }
  }

  for id in 0..host_count {
    limit = rng.between(1, 3)
    school.hosts.push(host(id, random_row(edit rng, "{limit}", night_count)))
    if rng.chance(0.4) { school.hosts[id].lives_with = [:cats] }
  }

  school
}

fn random_row(edit rng: random.Rng, mark: Str, night_count: Size) -> Text {
  var row = ""
  for _ in 0..night_count {
    row.add(if rng.chance(0.75) { mark } else { "." })
  }

  row
}

// A school that uses every field but `raised_by`. Its litters share puppies, its dates overlap and
// are in no order, and some puppies turn 26 weeks old while it runs.
pub fn varied_school(seed: u64, puppy_count: Size, host_count: Size, night_count: Size) -> Roster {
  var rng = random.new(seed)
  var school = sketch([], [])
  for id in 0..puppy_count {
    school.puppies.push(Puppy {
      name: "puppy {id}",
      born: night_after(rng.between(-3, 1) * night_count + rng.below(night_count) - 26 * 7),
      away: random_dates(edit rng, night_count),
      cannot_live_with: Company.all.filter(_ => rng.chance(0.15)),
      needs_fenced_garden: rng.chance(0.2),
    })
  }

  for id in 0..host_count {
    school.hosts.push(Host {
      name: "host {id}",
      limit: if rng.chance(0.1) { 0 } else { rng.between(1, 4) },
      free: random_dates(edit rng, night_count),
      hours_alone: if rng.chance(0.5) { 0 } else { rng.between(2, 5) },
      lives_with: Company.all.filter(_ => rng.chance(0.25)),
      has_fenced_garden: rng.chance(0.7),
    })
  }

  for _ in 0..rng.between(1, 3) {
    litter = school.puppies.map(each_puppy => each_puppy.name).filter(_ => rng.chance(0.55))
    if litter.size >= 2 { school.keep_apart.push(litter) }
  }

  school
}

// Up to six litters of up to ten, which are all away at about the same time. There are about as
// many beds as puppies, and a puppy is only kept apart from its own litter.
pub fn school_of_litters(seed: u64) -> Roster {
  var rng = random.new(seed)
  var school = sketch([], [])
  for _ in 0..rng.between(1, 6) {
    born = night_after(-rng.between(100, 400))
    litter = List.filled_by(rng.between(2, 10), at => Puppy {
      name: "puppy {school.puppies.size + at}",
      born,
      away: [around_midweek(edit rng)],
      cannot_live_with: Company.all.filter(company => rng.chance(0.1) and company != :dogs),
      needs_fenced_garden: rng.chance(0.3),
    })

    school.keep_apart.push(litter.map(each_puppy => each_puppy.name))
    school.puppies.append(litter)
  }

  for id in 0..school.puppies.size / 2 + rng.below(4) {
    school.hosts.push(Host {
      name: "host {id}",
      limit: rng.between(1, 4),
      free: [around_midweek(edit rng)],
      hours_alone: rng.below(5),
      lives_with: Company.all.filter(_ => rng.chance(0.25)),
      has_fenced_garden: rng.chance(0.6),
    })
  }

  rng.shuffle(edit school.puppies)
  school
}

// One night for litters of six, in any order, whose males are kept apart too. Each host takes
// three.
pub fn school_with_males(seed: u64, litter_count: Size, host_count: Size) -> Roster {
  var rng = random.new(seed)
  var school = sketch(List.filled(6 * litter_count, "x"[..]), List.filled(host_count, "3"[..]))
  names = school.puppies.map(each_puppy => each_puppy.name)
  school.keep_apart = List.filled_by(litter_count, at => copy names[6 * at..6 * at + 6])
  var shuffled = copy names
  rng.shuffle(edit shuffled)
  school.keep_apart.push(shuffled[..names.size / 2])
  if rng.chance(0.5) { rng.shuffle(edit school.puppies) }
  school
}

// One night for a school in any order, a third of whose hosts take two and the rest three. There
// are just enough beds if each puppy that can't live with dogs gets one of the smaller homes.
pub fn school_with_loners(seed: u64, loner_count: Size) -> Roster {
  var rng = random.new(seed)
  var hosts = List.filled(loner_count, "2"[..]) + List.filled(2 * loner_count, "3"[..])
  rng.shuffle(edit hosts)
  var school = sketch(List.filled(7 * loner_count, "x"[..]), hosts)
  for edit loner in school.puppies[..loner_count] { loner.cannot_live_with = [:dogs] }
  rng.shuffle(edit school.puppies)
  school
}

// Has hosts raise some of the puppies. A host may get several, even two that must be kept apart.
pub fn with_any_raisers(seed: u64, take school: Roster) -> Roster {
  var rng = random.new(seed +% 1)
  host_count = school.hosts.size
  for edit raised in school.puppies {
    if rng.chance(0.4) { raised.raised_by = "host {rng.below(host_count)}" }
  }

  school
}

// The same, but a valid roster: of two that must be kept apart, only the first keeps their raiser.
pub fn with_raisers(seed: u64, start: Roster) -> Roster {
  var school = with_any_raisers(seed, start)
  for id in 0..school.puppies.size {
    raised = school.puppies[id]
    housemates = school.puppies[..id].filter(other => other.raised_by == raised.raised_by)
    if housemates.any(other => must_part(school, raised, other)) {
      school.puppies[id].raised_by = none
    }
  }

  school
}

// Short stays with any hosts, in no order. Some have a name that's in capitals or not in the
// roster.
pub fn random_agreements(seed: u64, school: Roster, night_count: Size) -> List<Entry> {
  var rng = random.new(~seed)
  var entries = List<Entry>()
  for id in 0..=school.puppies.size {
    var first = rng.between(-1, 2)
    while first < night_count {
      last = first + rng.below(3)
      entries.push(Entry {
        puppy: if rng.chance(0.2) { "PUPPY {id}" } else { "puppy {id}" },
        host: "Host {rng.below(school.hosts.size + 1)}",
        first_night: night_after(first),
        last_night: night_after(last),
      })

      first = last + rng.between(1, 4)
    }
  }

  rng.shuffle(edit entries)
  entries
}

fn around_midweek(edit rng: random.Rng) -> Dates {
  Dates { first_night: night_after(rng.between(0, 3)), last_night: night_after(rng.between(3, 6)) }
}

fn random_dates(edit rng: random.Rng, night_count: Size) -> List<Dates> {
  List.filled_by(rng.between(1, 3), _ => {
    a = rng.below(night_count)
    b = rng.below(night_count)
    Dates { first_night: night_after(min(a, b)), last_night: night_after(max(a, b)) }
  })
}
