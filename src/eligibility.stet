// Which marks count, unless a ruling strikes them (see `rulings.Register.unstruck`).
import ./events { needs_reading }
import ./meets { MeetDay }
import ./results { Performance }
import ./season { Season }
import ./sheets
import ./winds { Wind }

const max_tailwind: Wind = 2.0

pub type Refusal = unrostered_sender | unsanctioned_meet | no_wind_reading | wind_aided

// The rules as the federation gives them. They share no helper with the code below.
pub spec fn counts(season: Season, performance: Performance) -> Bool {
  season.roster.has(performance.sender)
    and is_sanctioned(season, performance)
    and (not needs_reading(performance.event)
      or (performance.wind is some(wind) and wind.units <= 20))
}

spec fn is_sanctioned(season: Season, performance: Performance) -> Bool {
  season.calendar.meets.has(MeetDay { name_key: performance.meet.key, date: performance.date })
}

// Returns why a mark doesn't count, or none if it does.
pub fn refusal(season: Season, performance: Performance) -> Refusal? {
  claim (result is none) == counts(season, performance)

  if not season.roster.has(performance.sender) { return :unrostered_sender }
  if not season.calendar.meets.has(performance.meet_day()) { return :unsanctioned_meet }
  if not performance.event.is_wind_affected() { return none }
  wind = performance.wind else return :no_wind_reading
  if wind > max_tailwind { :wind_aided } else { none }
}

// The wind rule, for the cell as the director wrote it.
pub proof fn the_written_wind_decides(season: Season, row: sheets.Row, performance: Performance) {
  require results.states(row, performance.sender, performance)
  require needs_reading(performance.event)

  spec is_approved = season.roster.has(performance.sender) and is_sanctioned(season, performance)

  claim if row.cell("wind") returns written {
    counts(season, performance)
      == (is_approved and winds.tenths_in(written) is some(tenths) and tenths <= 20)
  }

  claim if row.cell("wind") returns "+2.0" and is_approved { counts(season, performance) }
  claim if row.cell("wind") returns written and (written == "+2.1" or written == "") {
    not counts(season, performance)
  }
}

// Names the performance, and says why it doesn't count.
pub fn Refusal.explain(self, performance: Performance) -> Text {
  reason = match self {
    :unrostered_sender => "{performance.sender} isn't on the roster"
    :unsanctioned_meet => "{performance.meet} on {performance.date} isn't on the calendar"
    :no_wind_reading => "there's no wind reading"
    :wind_aided => "the wind was {performance.wind_text()}, which is over +{max_tailwind}"
  }

  "{performance.brief()}: {reason}"
}
