// A visit as it stands in the form, where any field may still be blank or wrong.
import time
import ./edits
import ./survey_types { SurveyType }
import ./tally { Minutes }
import ./visit { Celsius, Conditions, Sky, Visit, Wind }
import ./plain_text

// `type_id` is empty until she has chosen.
pub data Draft {
  id: Text,
  type_id: Text,
  date: time.Date?,
  habitat: Text = "",
  minutes: Int? = 60,
  sky: Sky = :cloudy,
  wind: Wind = :calm,
  celsius: Text = "",
  found: List<Text> = [],
  notes: Text = "",
}

pub table Problem | message: Str {
  no_type         | "Choose the survey type."
  type_removed    | "That survey type has been removed. Choose another."
  no_habitat      | "Name the habitat that you visited."
  no_date         | "Give the date of the visit."
  future_date     | "That date hasn't come yet. Log a visit once you've made it."
  bad_minutes     | "Give the time spent in minutes, from 1 to 1,440."
  bad_celsius     | "Give the temperature in whole degrees from -90 to 60, or leave it blank."
}

pub fn Draft.of(logged: Visit) -> Draft {
  // Opening a visit in the form changes none of it.
  claim result.id == logged.id and result.date == logged.date and result.habitat == logged.habitat
  claim result.type_id == logged.type_id
  claim result.minutes == logged.minutes
    and result.found == logged.found
    and result.notes == logged.notes
  claim result.sky == logged.conditions.sky and result.wind == logged.conditions.wind

  Draft {
    id: logged.id,
    type_id: logged.type_id,
    date: logged.date,
    habitat: logged.habitat,
    minutes: logged.minutes,
    sky: logged.conditions.sky,
    wind: logged.conditions.wind,
    celsius: logged.conditions.celsius.map(degrees => "{degrees}") else "",
    found: logged.found,
    notes: logged.notes,
  }
}

// Takes in whatever another tab has saved of this visit since the form was opened.
pub fn Draft.caught_up(self, opened: Draft, visits: [Visit]) -> Draft {
  saved = Draft.of(visits.first_where(one => one.id == @id) else return self)
  Draft {
    id: @id,
    type_id: edits.value(opened.type_id, @type_id, saved.type_id),
    date: edits.value(opened.date, @date, saved.date),
    habitat: edits.value(opened.habitat, @habitat, saved.habitat),
    minutes: edits.value(opened.minutes, @minutes, saved.minutes),
    sky: edits.value(opened.sky, @sky, saved.sky),
    wind: edits.value(opened.wind, @wind, saved.wind),
    celsius: edits.value(opened.celsius, @celsius, saved.celsius),
    found: edits.records(opened.found, @found, saved.found),
    notes: edits.value(opened.notes, @notes, saved.notes),
  }
}

pub fn Draft.finish(self, today: time.Date, types: [SurveyType]) -> Visit {
  spec is_complete = types.any(it => it.id == @type_id)
    and not plain_text.tidy(@habitat).is_empty()
    and @date is some(given)
    and given <= today
    and 1 <= (@minutes else 0) <= 1440
  spec has_fair_celsius =
    @celsius.is_blank() or (@celsius.trim().to_int() is some(degrees) and -90 <= degrees <= 60)

  // What it found is never a reason to refuse a visit, even if that's nothing.
  claim succeeds == (is_complete and has_fair_celsius)
  claim if succeeds {
    result.id == @id
      and result.type_id == @type_id
      and @date == result.date
      and @minutes == result.minutes
      and result.found == @found
      and result.habitat == plain_text.tidy(@habitat)
      and result.conditions.sky == @sky
      and result.conditions.wind == @wind
      and result.notes == @notes.trim()
  }

  claim if succeeds {
    match result.conditions.celsius {
      some(kept) => @celsius.trim().to_int() == Int(kept)
      none => @celsius.is_blank()
    }
  }

  if not types.any(it => it.id == @type_id) {
    fail if @type_id.is_empty() { Problem.no_type } else { Problem.type_removed }
  }

  habitat = plain_text.tidy(@habitat)
  if habitat.is_empty() { fail Problem.no_habitat }
  date = @date else fail Problem.no_date
  if date > today { fail Problem.future_date }
  minutes = Minutes.of(@minutes else 0) else fail Problem.bad_minutes
  var conditions = Conditions { sky: @sky, wind: @wind }
  if not @celsius.is_blank() {
    degrees = @celsius.trim().to_int() else fail Problem.bad_celsius
    conditions.celsius = Celsius.of(degrees) else fail Problem.bad_celsius
  }

  Visit {
    id: @id,
    type_id: @type_id,
    date,
    habitat,
    minutes,
    conditions,
    found: @found,
    notes: @notes.trim(),
  }
}
