// Lays out plans for people to read, or to save.
import unicode
import ./agreed { Entry }
import ./nights { Span }
import ./plan { Plan, Stay }
import ./planner { Outcome }
import ./roster { HostId, PuppyId, Roster, uncovered_flag }
import ./standing { Verdict }

// `verdicts` is none if no file of agreed stays was given.
pub fn comparison(
  school: Roster,
  night_by_night: Plan,
  whole_stays: Outcome,
  verdicts: List<Verdict>?,
) -> Text {
  proved require night_by_night.problem.describes(school)
  proved require whole_stays.plan.problem.describes(school)

  var sections: List<Text> = [
    "NIGHT BY NIGHT (the old method)\n{itinerary(school, night_by_night)}",
    "WHOLE STAYS\n{itinerary(school, whole_stays.plan)}",
  ]

  if verdicts is some(all) {
    sections.push("AGREED BUT NOT KEPT\n{not_kept(all)}")
    sections.push("STILL TO AGREE\n{still_to_agree(school, whole_stays.plan)}")
  }

  sections.push(
    unicode.format_table(
      [
        ["TOTALS", "Nights away", "Stays", "Handovers", "Uncovered nights"],
        totals_row("Night by night", night_by_night),
        totals_row("Whole stays", whole_stays.plan),
      ],
      [:left, :right, :right, :right, :right],
    )
  )

  if whole_stays.plan.score().uncovered_nights > 0 {
    sections.push(last_line(whole_stays.is_fullest, whole_stays.plan.problem.has_standing))
  }

  sections.join("\n")
}

table last_line(is_fullest: Bool, has_standing: Bool) -> Str {
  true  | true  => "No plan can cover more nights with these hosts and agreed stays.\n"
  true  | false => "No plan can cover more nights with these hosts.\n"
  false | _     => "Another plan might cover more nights: there were too many ways to keep puppies apart to try all.\n"
}

fn totals_row(method: Str, chosen: Plan) -> List<Text> {
  var nights_away = 0, stay_count = 0
  for id, absence in chosen.problem.absences {
    nights_away += absence.span.night_count()
    stay_count += plan.stays(absence.span, chosen.routes[id]).count(stay => stay.host is not none)
  }

  score = chosen.score()
  [method, "{nights_away}", "{stay_count}", "{score.handovers}", "{score.uncovered_nights}"]
}

// A table with a line for each stay and each uncovered stretch.
fn itinerary(school: Roster, chosen: Plan) -> Text {
  var rows: List<List<Text>> = [
    ["Puppy", "First night", "Last night", "Nights", "Host", "Handover"],
  ]
  for id, absence in chosen.problem.absences {
    stays = plan.stays(absence.span, chosen.routes[id])
    for at, stay in stays {
      handover = if at == 0 { "" } else { "from {host_name(school, stays[at - 1])}" }
      rows.push(dated_row([school.puppies[absence.puppy].name], stay.span, [
        host_name(school, stay),
        handover,
      ]))
    }
  }

  unicode.format_table(rows, [:left, :left, :left, :right])
}

fn not_kept(verdicts: [Verdict]) -> Text {
  var rows: List<List<Text>> = [["Puppy", "First night", "Last night", "Nights", "Host", "Reason"]]
  for verdict in verdicts {
    entry = verdict.entry
    for run in nights.runs(entry.span(), verdict.reasons) {
      reason = run.value else continue
      rows.push(dated_row([entry.puppy], run.span, [entry.host, reason.words]))
    }
  }

  table_or_none(rows, [:left, :left, :left, :right])
}

fn still_to_agree(school: Roster, chosen: Plan) -> Text {
  var calls = List<(HostId, Span, PuppyId)>()
  for id, absence in chosen.problem.absences {
    for stay in plan.stays(absence.span, chosen.new_beds(id)) {
      if stay.host is some(host) { calls.push((host, stay.span, absence.puppy)) }
    }
  }

  calls.sort_by(((host, span, puppy)) => (host, span.first, puppy))

  var rows: List<List<Text>> = [["Host", "Puppy", "First night", "Last night", "Nights"]]
  for (host, span, puppy) in calls {
    rows.push(dated_row([school.hosts[host].name, school.puppies[puppy].name], span, []))
  }

  table_or_none(rows, [:left, :left, :left, :left, :right])
}

// The first row has the headings.
fn table_or_none(rows: [List<Text>], alignments: [unicode.Align]) -> Text {
  if rows.size == 1 { "None\n" } else { unicode.format_table(rows, alignments) }
}

// Puts the first night, the last night and the number of nights between the other cells.
fn dated_row(before: [Text], span: Span, after: [Text]) -> List<Text> {
  dates = span.dates()
  before + ["{dates.first_night}", "{dates.last_night}", "{span.night_count()}"] + after
}

fn host_name(school: Roster, stay: Stay) -> Text {
  if stay.host is some(host) { school.hosts[host].name } else { uncovered_flag }
}

// The stays in the itinerary's order, as a file of agreed stays.
pub fn saved_stays(school: Roster, chosen: Plan) -> Text {
  proved require chosen.problem.describes(school)

  var entries = List<Entry>()
  for id, absence in chosen.problem.absences {
    for stay in plan.stays(absence.span, chosen.routes[id]) {
      host = stay.host else continue
      dates = stay.span.dates()
      entries.push(Entry {
        puppy: school.puppies[absence.puppy].name,
        host: school.hosts[host].name,
        first_night: dates.first_night,
        last_night: dates.last_night,
      })
    }
  }

  agreed.file_text(entries)
}
