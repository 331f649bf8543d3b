// What a ruling says: which results it covers, and why.
import cli
import system
import time
import unicode
import ./events { Event }
import ./marks { Mark }
import ./meets { Calendar, MeetNames, is_same_meet }
import ./names { AthleteId, Name }
import ./results { MeetResult }

// A value that's read as it would be from a cell, and shown as the statistician typed it.
pub type Typed<T: FromText> { pub readonly written: Text, pub readonly value: T }

pub Typed<T: FromText> is Shown {
  fn text(self) -> Text { @written }
}

pub Typed<T: FromText> is FromText {
  misfit =
    "{if T.misfit == "" { "must be valid" } else { T.misfit }}, and must be one line of UTF-8"

  fn read(written: Str) -> Typed<T>? {
    if written.has('\n') or written.has('\r') { return none }

    // An argument can have bytes that aren't UTF-8, which no result could match.
    if system.raw_name_bytes(written).utf8() is none { return none }
    Typed { written, value: try T.read(unicode.trim(written)) }
  }
}

pub data Terms {
  reason: Typed<Name>,         // why the results are struck
  athlete: Typed<AthleteId>?,  // only this athlete's results
  meet: Typed<Name>?,          // only at this meet
  category: Typed<Name>?,      // only in this category
  event: Typed<Event>?,        // only in this event
  mark: Typed<Mark>?,          // only with this mark, such as 7.81 or 1:52.34
  from: Typed<time.Date>?,     // only on this day or later
  to: Typed<time.Date>?,       // only on this day or earlier
}
  where athlete is not none or meet is not none, "a ruling needs --athlete or --meet",
    mark is none or event is not none, "--mark needs --event",
    suits(mark, event), "--mark must be in metres for that event, such as 7.81",
    are_in_order(from, to), "--from is after --to"

pub Terms is cli.Cli {
  reason as "--reason TEXT",
  athlete as "--athlete ID",
  meet as "--meet NAME",
  category as "--category LABEL",
  event as "--event EVENT",
  mark as "--mark MARK",
  from as "--from DATE",
  to as "--to DATE"
}

fn suits(mark: Typed<Mark>?, event: Typed<Event>?) -> Bool {
  not (event?.value is some(:field(_)) and mark?.value.notation == :with_minutes)
}

fn are_in_order(from: Typed<time.Date>?, to: Typed<time.Date>?) -> Bool {
  (some(first), some(last)) = (from, to) else return true
  first.value <= last.value
}

// The options as they were typed, but always in the same order.
pub fn Terms.options(self) -> Text {
  options = [
    labelled("athlete", @athlete),
    labelled("meet", @meet),
    labelled("category", @category),
    labelled("event", @event),
    labelled("mark", @mark),
    labelled("from", @from),
    labelled("to", @to),
  ]
  options.filter_map(option => option).join(", ")
}

fn labelled<T: FromText>(name: Str, option: Typed<T>?) -> Text? { "{name} {try option}" }

// The caller looks up the names of the result's meet, so that it's done once for all the rulings.
pub fn Terms.covers(self, meet_result: MeetResult, meet_names: MeetNames) -> Bool {
  claim every calendar: Calendar {
    if meet_names == calendar.names_of(meet_result.meet, meet_result.date) {
      result == fits(calendar, meet_result, self)
    }
  }

  if @athlete is some(id) and id.value.key != meet_result.athlete_id.key { return false }
  if @meet is some(meet) and not meet_names.has(meet.value) { return false }
  if @category is some(label) and label.value.key != meet_result.category.key { return false }
  if @event is some(event) and event.value != meet_result.event { return false }
  if @mark is some(mark) and mark.value.hundredths != meet_result.mark.hundredths { return false }
  @covers_date(meet_result.date)
}

pub fn Terms.covers_date(self, date: time.Date) -> Bool {
  claim result == ((@from?.value else date) <= date and date <= (@to?.value else date))

  if @from is some(first) and date < first.value { return false }
  if @to is some(last) and date > last.value { return false }
  true
}

// The rule as the owner gives it: a result fits all the options given, and both dates are included.
pub spec fn fits(calendar: Calendar, meet_result: MeetResult, terms: Terms) -> Bool {
  (terms.athlete is none or terms.athlete?.value.key == meet_result.athlete_id.key)
    and (terms.meet is none
      or (terms.meet is some(meet)
        and is_same_meet(calendar, meet.value, meet_result.meet, meet_result.date)))
    and (terms.category is none or terms.category?.value.key == meet_result.category.key)
    and (terms.event is none or terms.event?.value == meet_result.event)
    and (terms.mark is none or terms.mark?.value.hundredths == meet_result.mark.hundredths)
    and (terms.from?.value else meet_result.date) <= meet_result.date
    and meet_result.date <= (terms.to?.value else meet_result.date)
}
