// The sanctioned meets, and the names that they go by.
import time
import ./names { Name }

// A meet keeps its name from year to year, so it's only sanctioned for the days that are listed.
pub data MeetDay { name_key: Text, date: time.Date }

pub type Calendar {
  // The meet that each name stands for on each day, whether it's the meet's own name or another.
  pub readonly meets: Map<MeetDay, Name> = Map(),
  // The other names again, under their meet's own.
  other_keys: Map<MeetDay, List<Text>> = Map(),
}
  claim every day, meet in @meets {
    own = MeetDay { name_key: meet.key, date: day.date }
    @meets.get(own)?.key == meet.key
      and (day == own or (@other_keys.get(own) is some(keys) and keys.has(day.name_key)))
  }

  claim every own, keys in @other_keys {
    every key in keys {
      @meets.get(MeetDay { name_key: key, date: own.date })?.key == own.name_key
    }
  }

// All the names that one meet has on one day.
pub data MeetNames { own_key: Str, other_keys: [Text] }

pub fn MeetNames.has(self, name: Name) -> Bool { name.key == @own_key or @other_keys.has(name.key) }

// The name already stands for this meet.
pub data NameTaken { name: Name, meet: Name }

pub fn Calendar.new() -> Calendar { Calendar {} }

// Lets a name stand for a meet on one day. If it already does, the first spelling is kept. The
// meet's own name has to be added first.
pub fn Calendar.add(edit self, name: Name, date: time.Date, meet: Name) {
  proved require name.key == meet.key
    or @meets.get(MeetDay { name_key: meet.key, date })?.key == meet.key

  spec added = MeetDay { name_key: name.key, date }
  claim fails == ((old @meets).get(added) is some(first) and first.key != meet.key)
  claim @meets.get(added) == ((old @meets).get(added) else meet)
  claim every other: MeetDay {
    other == added or @meets.get(other) == (old @meets).get(other)
  }

  day = MeetDay { name_key: name.key, date }
  if @meets.get(day) is some(first) {
    if first.key != meet.key { fail NameTaken { name, meet: first } }
    return
  }

  @meets[day] = meet
  if name.key != meet.key {
    @other_keys.get_or_insert(MeetDay { name_key: meet.key, date }, []).push(name.key)
  }
}

// Returns the names of the meet that a name stands for. One that isn't on the calendar has no
// others.
pub fn Calendar.names_of(self, sent: Name, date: time.Date) -> MeetNames {
  claim every name: Name { result.has(name) == is_same_meet(self, name, sent, date) }

  meet = @meets.get(MeetDay { name_key: sent.key, date })
    else return MeetNames { own_key: sent.key, other_keys: [] }
  other_keys: [Text] = @other_keys.get(MeetDay { name_key: meet.key, date }) else []
  MeetNames { own_key: meet.key, other_keys }
}

// Returns the same day, under its meet's own name.
pub fn Calendar.own_day(self, day: MeetDay) -> MeetDay {
  MeetDay { name_key: @meets.get(day)?.key else day.name_key, date: day.date }
}

// Returns the name under which to show a result that was sent with this one.
pub fn Calendar.shown_name(self, sent: Name, date: time.Date) -> Text {
  claim is_shown_as(self, sent, date, result)

  meet = @meets.get(MeetDay { name_key: sent.key, date }) else return sent.written
  if meet.key == sent.key { sent.written } else { meet.written }
}

// Without other names, meets are told apart and shown just by the names that were sent.
pub proof fn own_names_change_nothing(calendar: Calendar, a: Name, b: Name, date: time.Date) {
  require every day, meet in calendar.meets { day.name_key == meet.key }

  claim is_same_meet(calendar, a, b, date) == (a.key == b.key)
  claim calendar.shown_name(a, date) == a.written
  claim calendar.own_day(MeetDay { name_key: a.key, date }) == MeetDay { name_key: a.key, date }
}

// The claims use these terms.
pub spec fn is_same_meet(calendar: Calendar, a: Name, b: Name, date: time.Date) -> Bool {
  a.key == b.key
    or (calendar.meets.get(MeetDay { name_key: a.key, date }) is some(meet)
      and calendar.meets.get(MeetDay { name_key: b.key, date })?.key == meet.key)
}

pub spec fn is_shown_as(calendar: Calendar, sent: Name, date: time.Date, shown: Str) -> Bool {
  if calendar.meets.get(MeetDay { name_key: sent.key, date }) is some(meet)
      and meet.key != sent.key {
    shown == meet.written
  } else {
    shown == sent.written
  }
}
