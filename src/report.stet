// Lays out plans for people to read, or to save.
import unicode
import ./agreed { Entry }
import ./plan { Plan, Stay }
import ./planner { Outcome }
import ./roster { Roster, uncovered_flag }

pub fn comparison(school: Roster, night_by_night: Plan, whole_stays: Outcome) -> Text {
  proved require night_by_night.problem.describes(school)
  proved require whole_stays.plan.problem.describes(school)

  var sections: List<Text> = [
    "NIGHT BY NIGHT (the old method)\n{itinerary(school, night_by_night)}",
    "WHOLE STAYS\n{itinerary(school, whole_stays.plan)}",
    unicode.format_table(
      [
        ["TOTALS", "Nights away", "Stays", "Handovers", "Uncovered nights"],
        totals_row("Night by night", night_by_night),
        totals_row("Whole stays", whole_stays.plan),
      ],
      [:left, :right, :right, :right, :right],
    ),
  ]

  if whole_stays.plan.score().uncovered_nights > 0 {
    sections.push(verdict(whole_stays.is_fullest))
  }

  sections.join("\n")
}

table verdict(is_fullest: Bool) -> Str {
  true  => "No plan can cover more nights with these hosts.\n"
  false => "Another plan might cover more nights: there were too many ways to keep puppies apart to try all.\n"
}

fn totals_row(method: Str, chosen: Plan) -> List<Text> {
  var nights_away = 0, stay_count = 0
  for id, absence in chosen.problem.absences {
    nights_away += absence.span.night_count()
    stay_count += plan.stays(absence.span, chosen.routes[id]).count(stay => stay.host is not none)
  }

  score = chosen.score()
  [method, "{nights_away}", "{stay_count}", "{score.handovers}", "{score.uncovered_nights}"]
}

// A table with a line for each stay and each uncovered stretch.
fn itinerary(school: Roster, chosen: Plan) -> Text {
  var rows: List<List<Text>> = [
    ["Puppy", "First night", "Last night", "Nights", "Host", "Handover"],
  ]
  for id, absence in chosen.problem.absences {
    stays = plan.stays(absence.span, chosen.routes[id])
    for at, stay in stays {
      dates = stay.span.dates()
      rows.push([
        school.puppies[absence.puppy].name,
        "{dates.first_night}",
        "{dates.last_night}",
        "{stay.span.night_count()}",
        host_name(school, stay),
        if at == 0 { "" } else { "from {host_name(school, stays[at - 1])}" },
      ])
    }
  }

  unicode.format_table(rows, [:left, :left, :left, :right])
}

fn host_name(school: Roster, stay: Stay) -> Text {
  if stay.host is some(host) { school.hosts[host].name } else { uncovered_flag }
}

// The stays in the itinerary's order, as a file of agreed stays.
pub fn saved_stays(school: Roster, chosen: Plan) -> Text {
  proved require chosen.problem.describes(school)

  var entries = List<Entry>()
  for id, absence in chosen.problem.absences {
    for stay in plan.stays(absence.span, chosen.routes[id]) {
      host = stay.host else continue
      dates = stay.span.dates()
      entries.push(Entry {
        puppy: school.puppies[absence.puppy].name,
        host: school.hosts[host].name,
        first_night: dates.first_night,
        last_night: dates.last_night,
      })
    }
  }

  agreed.file_text(entries)
}
