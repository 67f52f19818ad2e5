import ./exhaustive
import ./random_schools { varied_school, with_any_raisers }

pub const valid_roster = `
  {
    "puppies": [
      {"name": "Alfie", "born": "2026-09-01", "away": [
        {"first_night": "2027-07-05", "last_night": "2027-07-08"},
        {"first_night": "2027-07-03", "last_night": "2027-07-06"}
      ]},
      {"name": "Bess", "born": "2026-10-01", "cannot_live_with": ["cats"], "away": [
        {"first_night": "2027-07-01", "last_night": "2027-07-01"}
      ]},
      {"name": "Cleo", "born": "2026-11-01", "away": []}
    ],
    "hosts": [
      {"name": "Baker", "limit": 1, "hours_alone": 2, "free": []},
      {"name": "Chen", "limit": 0, "hours_alone": 0, "free": []}
    ],
    "keep_apart": [["Alfie", "Bess"], ["Cleo", "Bess"]]
  }
  `

// Returns the message for the valid roster with one mistake put in it.
fn complaint(right: Str, wrong: Str) -> Text {
  _ = parse(valid_roster.replace(right, wrong)) catch e { return e.message }
  "accepted"
}

test "names that can't be told apart are refused" {
  expect complaint(`"name": "Cleo"`, `"name": "ALFIE"`) == "puppies: ALFIE is listed twice"
  expect complaint("Chen", "Baker") == "hosts: Baker is listed twice"
  expect complaint("Chen", " ") == `"hosts[1].name": can't be blank`
}

test "a host can't be mistaken for an uncovered night" {
  expect complaint("Chen", each("UNCOVERED", "Uncovered "))
    == "hosts: UNCOVERED is kept for nights with no host"
  expect complaint("Chen", "Uncovered Lane") == "accepted"
}

test "a character that can't be seen doesn't make a name different" {
  expect complaint("Chen", "Baker\u{200e}") == "hosts: Baker\u{200e} is listed twice"
  expect complaint("Chen", "UNCOVERED\u{200e}")
    == "hosts: UNCOVERED is kept for nights with no host"
  expect complaint("Chen", "\u{200e}") == `"hosts[1].name": can't be blank`
}

// A piece of a name, with what a reader of the report makes of it.
table Piece        | typed: Str | seen: Str {
  letter           | "a"        | "a"
  capital          | "A"        | "a"
  accented         | "\u{e1}"   | "\u{e1}"
  combined         | "a\u{301}" | "\u{e1}"
  space            | " "        | " "
  no_break_space   | "\u{a0}"   | " "
  tab              | "\t"       | " "
  escape           | "\u{1b}"   | " "
  replacement      | "\u{fffd}" | " "
  direction_mark   | "\u{200e}" | ""
  zero_width_space | "\u{200b}" | ""
  soft_hyphen      | "\u{ad}"   | ""
}

type Pieces = List<Piece> where it.size <= 4

fn seen_words(name: [Piece]) -> List<Text> {
  name.map(piece => piece.seen).join("").words().map(word => "{word}")
}

test "two hosts are accepted just if a reader can tell them apart" (start: Pieces, end: Pieces) {
  a = start + [each(Piece.all)] + end
  b = start + [each(Piece.all)] + end
  roster = valid_roster
    .replace(`"Baker"`, json.encode(a.map(piece => piece.typed).join("")))
    .replace(`"Chen"`, json.encode(b.map(piece => piece.typed).join("")))

  if seen_words(a).is_empty() or seen_words(b).is_empty() or seen_words(a) == seen_words(b) {
    expect parse(roster) fails InvalidRoster { .. }
  } else {
    expect parse(roster).hosts.size == 2
  }
}

test "a mistake in keep_apart is refused" {
  expect complaint(`["Cleo",`, `["Clio",`) == "keep_apart: there's no puppy named Clio"
  expect complaint(`["Cleo",`, `["Bess",`) == "keep_apart: Bess is listed twice"
  expect complaint(`["Cleo",`, `[`) == "keep_apart: a group needs two or more names"
  expect complaint("keep_apart", "keep_appart").contains("keep_appart")
}

test "a raiser has to be spelled just as in hosts" {
  expect complaint(`"away": []`, `"away": [], "raised_by": ` + each(`"Chen"`, "null")) == "accepted"

  wrong = json.quote(each("Okafor", "chen", "Chen ", "Bess", "UNCOVERED", " ", ""))
  expect complaint(`"away": []`, `"away": [], "raised_by": ` + wrong)
    == "puppies: Cleo is raised by {wrong}, but no host has that name"
}

test "a roster is refused just if two that must part have one raiser, and they're named" (
  seed: u64,
) {
  school = with_any_raisers(seed, varied_school(seed, 6, 3, 6))
  var fair_complaints = List<Text>()
  for a in school.puppies {
    raiser = a.raised_by else continue
    for b in school.puppies {
      if a.name != b.name and b.raised_by == raiser and exhaustive.must_part(school, a, b) {
        fair_complaints.push(
          "puppies: {a.name} and {b.name} must be kept apart, but {raiser} raises both"
        )
      }
    }
  }

  _ = parse(json.encode(school)) catch e {
    expect fair_complaints.has(e.message)
    return
  }

  expect fair_complaints == []
}

test "impossible dates and numbers are refused" {
  expect complaint("2027-07-08", "2027-07-04")
    == `"puppies[0].away[0]": last_night is before first_night`
  expect complaint("2027-07-08", "2027-09-31").contains("puppies[0].away[0].last_night")
  expect complaint("2026-10-01", "2027-10-01") == "puppies: Bess is away before being born"
  expect complaint(`"limit": 1`, `"limit": -1`).contains("hosts[0].limit")
  expect complaint(`"hours_alone": 2`, `"hours_alone": 25`).contains("hosts[0].hours_alone")
  expect complaint("cats", "cat").contains("puppies[1].cannot_live_with[0]")
}

test "a holiday of centuries is refused" {
  expect complaint("2027-07-08", each("2207-07-08", "9999-12-31"))
    == "puppies: Alfie is away for more than ten years from 2027-07-05"
}

test "a holiday may last for ten years, and no longer" {
  expect complaint("2027-07-08", "2037-07-04") == "accepted"
  expect complaint("2027-07-08", "2037-07-05").contains("more than ten years")
}
