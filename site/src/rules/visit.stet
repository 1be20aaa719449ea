// What's written down after one visit.
import json { Json }
import time
import ./names { Reading }
import ./tally { Minutes }
import ./plain_text

pub table Sky | label: Str {
  sunny       | "Sunny"
  cloudy      | "Cloudy"
  showers     | "Showers"
  rain        | "Rain"
  fog         | "Fog"
  snow        | "Snow"
}

pub table Wind | label: Str {
  calm         | "Calm"
  breezy       | "Breezy"
  windy        | "Windy"
}

pub type Celsius = Int where -90 <= it <= 60

pub data Conditions { sky: Sky, wind: Wind, celsius: Celsius? = none }

// This is the id of the survey type that a site starts with.
pub const first_type_id = "general"

// `found` has the names as she wrote them, with any remarks, and may be empty.
pub data Visit {
  key id: Text,
  type_id: Text = first_type_id,
  date: time.Date,
  habitat: Text,
  minutes: Minutes,
  conditions: Conditions,
  found: List<Text>,
  notes: Text = "",
}

pub Visit is Json

// A part of the log. It takes in every survey type, or every habitat, unless it names one.
pub data Scope { type_id: Text? = none, habitat: Text? = none }

pub fn Scope.has(self, one: Visit) -> Bool {
  claim result
    == not ((@type_id is some(id) and id != one.type_id)
      or (@habitat is some(place) and place != one.habitat))

  (@type_id is none or @type_id == one.type_id) and (@habitat is none or @habitat == one.habitat)
}

// Species are easily missed in such weather. The visit counts as usual, and the report says so.
pub fn Conditions.are_poor(self) -> Bool { @sky is :rain | :fog | :snow or @wind == :windy }

pub fn Conditions.describe(self) -> Text {
  weather = "{@sky.label}, {@wind.name}"
  if @celsius is some(degrees) { "{weather}, {degrees} °C" } else { weather }
}

// Whether a record is among those that are kept, or one with the same name, parts and remark is.
// It needn't be if it names nothing.
pub spec fn is_kept(written: Text, kept: [Text]) -> Bool {
  key = names.record_key(plain_text.tidy(written))
  key is none or kept.any(record => names.record_key(record) == key)
}

// Tidies a list of names, and leaves out repeats and anything that isn't a name. A name may be
// there several times, with different remarks or brackets.
pub fn distinct_names(written: [Text]) -> List<Text> {
  claim every text in written { is_kept(text, result) }
  claim every record in result { written.any(text => plain_text.tidy(text) == record) }

  // Whichever of two spellings comes first, all that either says about the name's groups is kept.
  claim every text in written {
    if Reading.of(plain_text.tidy(text)) is some(reading) {
      result.any(record => Reading.of(record) == reading)
    }
  }

  var kept = List<Text>(), keys = Set<(Reading, Text)>()
  for done, text in written {
    invariant every earlier in written[..done] { is_kept(earlier, kept) }
    invariant every key in keys { kept.any(record => names.record_key(record) == key) }

    record = plain_text.tidy(text)
    key = names.record_key(record) else continue
    if keys.add(key) { kept.push(record) }
  }

  kept
}
