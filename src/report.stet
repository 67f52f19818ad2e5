// Lays out plans for people to read.
import unicode
import ./plan { Plan, Stay }
import ./roster { Roster }

// A table with a line for each stay and each uncovered stretch.
pub fn itinerary(school: Roster, chosen: Plan) -> Text {
  var rows: List<List<Text>> = [
    ["Puppy", "First night", "Last night", "Nights", "Host", "Handover"],
  ]
  for id, absence in chosen.problem.absences {
    stays = plan.stays(absence.span, chosen.routes[id])
    for at, stay in stays {
      dates = stay.span.dates()
      rows.push([
        school.puppies[absence.puppy].name,
        "{dates.first_night}",
        "{dates.last_night}",
        "{stay.span.night_count()}",
        host_name(school, stay),
        if at == 0 { "" } else { "from {host_name(school, stays[at - 1])}" },
      ])
    }
  }

  unicode.format_table(rows, [:left, :left, :left, :right])
}

fn host_name(school: Roster, stay: Stay) -> Text {
  if stay.host is some(host) { school.hosts[host].name } else { "UNCOVERED" }
}
