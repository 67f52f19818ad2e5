import ./roster_file { valid_roster }

test "overlapping entries make one trip, and trips are in date order" {
  trips = trips_of(roster_file.parse(valid_roster))
  expect trips.map(trip => "{trip.puppy} {trip.dates.first_night} {trip.dates.last_night}")
    == ["1 2027-07-01 2027-07-01", "0 2027-07-03 2027-07-08"]
}
