// Which puppies must never share a home: two in one `keep_apart` group, or any two if either can't
// live with dogs.
import ./roster { Puppy, PuppyId, Roster }

// Every other puppy is a dog, so one that can't live with dogs needs a home to itself.
pub fn lives_alone(puppy: Puppy) -> Bool { puppy.cannot_live_with.has(:dogs) }

pub spec fn keeps_apart(school: Roster, a: PuppyId, b: PuppyId) -> Bool {
  a != b
    and (lives_alone(school.puppies[a])
      or lives_alone(school.puppies[b])
      or school.keep_apart.any(
        group => group.has(school.puppies[a].name) and group.has(school.puppies[b].name)
      ))
}

// Returns the puppies that mustn't share a home with this one.
pub fn apart_from(school: Roster, puppy: PuppyId) -> List<PuppyId> {
  require puppy < school.puppies.size
  claim every other in 0..school.puppies.size {
    result.has(other) == keeps_apart(school, puppy, other)
  }

  is_loner = lives_alone(school.puppies[puppy])
  groups = school.keep_apart.filter(group => group.has(school.puppies[puppy].name))
  var others = List<PuppyId>()
  for id, other in school.puppies {
    if id == puppy { continue }
    if is_loner or lives_alone(other) or groups.any(group => group.has(other.name)) {
      others.push(id)
    }
  }

  others
}

// The host raises a puppy that must be kept apart from this guest.
pub spec fn is_barred(school: Roster, guest: PuppyId, host_name: Text) -> Bool {
  any id, own in school.puppies {
    own.raised_by == host_name and keeps_apart(school, guest, id)
  }
}
