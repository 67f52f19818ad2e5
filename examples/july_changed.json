{
  "puppies": [
    {"name": "Alfie", "born": "2026-09-14",
     "away": [{"first_night": "2027-07-03", "last_night": "2027-07-12"}]},
    {"name": "Bess", "born": "2026-09-14",
     "away": [{"first_night": "2027-07-05", "last_night": "2027-07-14"}]},
    {"name": "Cleo", "born": "2027-03-20", "cannot_live_with": ["cats"],
     "away": [{"first_night": "2027-07-08", "last_night": "2027-07-16"}]},
    {"name": "Digby", "born": "2026-11-02", "needs_fenced_garden": true,
     "away": [{"first_night": "2027-07-15", "last_night": "2027-07-22"}]}
  ],
  "hosts": [
    {"name": "Baker", "limit": 1, "hours_alone": 3,
     "free": [{"first_night": "2027-07-01", "last_night": "2027-07-06"}]},
    {"name": "Chen", "limit": 1, "hours_alone": 1, "has_fenced_garden": true,
     "free": [{"first_night": "2027-07-05", "last_night": "2027-07-18"}]},
    {"name": "Okafor", "limit": 2, "hours_alone": 4, "lives_with": ["cats"], "has_fenced_garden": true,
     "free": [{"first_night": "2027-07-05", "last_night": "2027-07-20"}]},
    {"name": "Patel", "limit": 1, "hours_alone": 2, "lives_with": ["cats", "small_children"],
     "free": [{"first_night": "2027-07-06", "last_night": "2027-07-12"}]}
  ],
  "keep_apart": [["Alfie", "Bess"]]
}
