// A plain model of conflicts, which is written from README.md and calls none of the server's code.
import ./samples { Found, Sample, second_of, Volunteer }

pub data Look { second: Int, found: Found, volunteer: Volunteer }

pub fn looks_of(samples: [Sample]) -> List<Look> {
  samples.map(s => Look { second: second_of(s.tick), found: s.found, volunteer: s.volunteer })
}

// A conflict, or else one second that has captures. `found` is in the order of the contents.
pub data Round { first: Int, last: Int, found: List<Found> }

fn clash(one: Look, other: Look) -> Bool {
  apart = (one.second - other.second).abs()
  one.found != other.found and (apart == 0 or (one.volunteer != other.volunteer and apart <= 300))
}

pub fn rounds_of(looks: [Look]) -> List<Round> {
  var rounds = List<Round>(), rest = copy looks
  while rest.map(look => look.second).min() is some(first) {
    is_conflict = rest.any(one => one.second == first and rest.any(other => clash(one, other)))
    reach = if is_conflict { first + 300 } else { first }
    taken = rest.filter(look => look.second <= reach)
    rounds.push(Round {
      first,
      last: taken.map(look => look.second).max() else first,
      found: Found.all.filter(found => taken.any(look => look.found == found)),
    })

    rest.retain(look => look.second > reach)
  }

  rounds
}
