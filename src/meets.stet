// The sanctioned meets, and the names that they go by.
import time
import ./names { Name }

// A meet keeps its name from year to year, so it's only sanctioned for the days that are listed.
pub data MeetDay { name_key: Text, date: time.Date }

pub type Calendar {
  // The meet that each name stands for on each day, whether it's the meet's own name or another.
  pub readonly meets: Map<MeetDay, Name> = Map(),
}

// The name already stands for this meet.
pub data NameTaken { meet: Name }

pub fn Calendar.new() -> Calendar { Calendar {} }

// Lets a name stand for a meet on one day. If it already does, the first spelling is kept.
pub fn Calendar.add(edit self, day: MeetDay, meet: Name) {
  claim fails == ((old @meets).get(day) is some(first) and first.key != meet.key)
  claim @meets.get(day) == ((old @meets).get(day) else meet)
  claim every other: MeetDay { other == day or @meets.get(other) == (old @meets).get(other) }

  if @meets.get(day) is some(first) {
    if first.key != meet.key { fail NameTaken { meet: first } }
    return
  }

  @meets[day] = meet
}

// Returns the name under which to show a result that was sent with this one.
pub fn Calendar.shown_name(self, sent: Name, date: time.Date) -> Text {
  claim is_shown_as(self, sent, date, result)

  meet = @meets.get(MeetDay { name_key: sent.key, date }) else return sent.written
  if meet.key == sent.key { sent.written } else { meet.written }
}

// The claims use these terms.
pub spec fn is_shown_as(calendar: Calendar, sent: Name, date: time.Date, shown: Str) -> Bool {
  if calendar.meets.get(MeetDay { name_key: sent.key, date }) is some(meet)
      and meet.key != sent.key {
    shown == meet.written
  } else {
    shown == sent.written
  }
}
