const valid = `
  [
    {"puppy": "Bess", "host": "Baker", "first_night": "2027-07-03", "last_night": "2027-07-05"},
    {"puppy": "Alfie", "host": "Patel", "first_night": "2027-07-01", "last_night": "2027-07-08"},
    {"last_night": "2027-07-07", "first_night": "2027-07-06",
     "host": "Baker", "puppy": "BESS"}
  ]
  `

// Returns the message for the valid file with one mistake put in it.
fn complaint(right: Str, wrong: Str) -> Text {
  _ = parse(valid.replace(right, wrong)) catch e { return e.message }
  "accepted"
}

test "entries keep their order and spelling, in any layout" {
  expect parse(valid).map(entry => "{entry.puppy} {entry.host} {entry.span().night_count()}")
    == ["Bess Baker 3", "Alfie Patel 8", "BESS Baker 2"]
}

test "what's saved reads back" {
  entries = parse(valid.replace("Patel", `\"P\u00e1\\tel\"\n\u202e`))
  count = each(0..=3)
  expect parse(file_text(entries[..count])) == entries[..count]
}

test "a file that isn't a list of entries is refused" {
  expect parse(each("", "[", "null", `{}`, "[null]", "[] []")) fails InvalidStays { .. }
  expect parse(`[["Bess", "Baker", "2027-07-03", "2027-07-05"]]`) fails InvalidStays { .. }
}

test "a missing, unknown or blank field is refused" {
  expect complaint(`"host": "Patel",`, "").contains("[1].host")
  expect complaint(`"Patel",`, `"Patel", "phone": "",`)
    == `"[1]": line 3: the name at column 39 isn't allowed here`
  expect complaint("Alfie", each("", " \u{200e}")) == `"[1].puppy": can't be blank`
  expect complaint("Patel", " ") == `"[1].host": can't be blank`
}

test "impossible dates are refused" {
  expect complaint("2027-07-08", "2027-06-30") == `"[1]": last_night is before first_night`
  expect complaint("2027-07-08", "2027-09-31").contains("[1].last_night")
}

test "an entry may last for ten years, and no longer" {
  expect complaint("2027-07-08", "2037-06-30") == "accepted"
  expect complaint("2027-07-08", each("2037-07-01", "9999-12-31"))
    == "Alfie has a stay of more than ten years from 2027-07-01"
}

test "a puppy can't have a night twice, even with one host or under another spelling" {
  expect complaint("2027-07-06", "2027-07-05") == "BESS has two entries for the night of 2027-07-05"
  expect complaint("2027-07-06", "2027-07-01") == "BESS has two entries for the night of 2027-07-03"
}
