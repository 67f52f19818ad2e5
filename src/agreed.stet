// The file of stays that families have agreed to.
import json { Json }
import time { Date }
import ./names { Name, as_read }
import ./nights { Span, nights_in_ten_years }

// One stay. The roster may have changed since, so it needn't have these names or nights.
pub data Entry { puppy: Name, host: Name, first_night: Date, last_night: Date }
  where first_night.day_number() <= last_night.day_number(), "last_night is before first_night"

pub Entry is Json

pub fn Entry.span(self) -> Span {
  Span { first: @first_night.day_number(), last: @last_night.day_number() }
}

// No two entries give one puppy the same night.
pub spec fn repeat_no_night(entries: [Entry]) -> Bool {
  every later in 0..entries.size {
    every earlier in 0..later {
      as_read(entries[earlier].puppy) != as_read(entries[later].puppy)
        or entries[earlier].last_night.day_number() < entries[later].first_night.day_number()
        or entries[later].last_night.day_number() < entries[earlier].first_night.day_number()
    }
  }
}

pub data InvalidStays { message: Text }

pub fn parse(source: [u8]) -> List<Entry> {
  claim if succeeds { repeat_no_night(result) }
  claim if succeeds {
    every entry in result {
      entry.last_night.day_number() - entry.first_night.day_number() < 3653
    }
  }

  entries = json.decode_strict<List<Entry>>(source) catch e { fail InvalidStays { message: "{e}" } }
  for entry in entries {
    if entry.span().night_count() > nights_in_ten_years {
      fail InvalidStays {
        message: "{entry.puppy} has a stay of more than ten years from {entry.first_night}",
      }
    }
  }

  check_no_night_repeats(entries)
  entries
}

fn check_no_night_repeats(entries: [Entry]) {
  claim if succeeds { repeat_no_night(entries) }

  var by_puppy = Map<Text, List<Span>>()
  for at, entry in entries {
    invariant repeat_no_night(entries[..at])
    invariant every done in entries[..at] {
      by_puppy.get(as_read(done.puppy)) is some(spans) and spans.has(done.span())
    }

    span = entry.span()
    edit earlier = by_puppy.get_or_insert(as_read(entry.puppy), [])
    if earlier.first_where(other => other.overlaps(span)) is some(other) {
      night = Date.from_day_number(max(span.first, other.first))
      fail InvalidStays { message: "{entry.puppy} has two entries for the night of {night}" }
    }

    earlier.push(span)
  }
}

// Each entry has its own line, so that the file is easy to edit and compare.
pub fn file_text(entries: [Entry]) -> Text {
  if entries.is_empty() { return "[\n]\n" }
  lines = entries.map(entry => json.encode(entry)).join(",\n")
  "[\n{lines}\n]\n"
}
