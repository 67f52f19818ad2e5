// The file of stays that families have agreed to.
import json { Json }
import time { Date }
import ./roster { Name }

// One stay. The roster may have changed since, so it needn't have these names or nights.
pub data Entry { puppy: Name, host: Name, first_night: Date, last_night: Date }
  where first_night.day_number() <= last_night.day_number(), "last_night is before first_night"

pub Entry is Json

// Each entry has its own line, so that the file is easy to edit and compare.
pub fn file_text(entries: [Entry]) -> Text {
  if entries.is_empty() { return "[\n]\n" }
  lines = entries.map(entry => json.encode(entry)).join(",\n")
  "[\n{lines}\n]\n"
}
