// Which marks count, unless a ruling strikes them (see `rulings.Register.unstruck`).
import ./events { needs_reading }
import ./meets { MeetDay }
import ./results { MeetResult }
import ./season { Season }
import ./sheets
import ./winds { Wind }

const max_tailwind: Wind = 2.0

pub type Refusal = unrostered_sender | unsanctioned_meet | no_wind_reading | wind_aided

// The rules as the federation gives them. They share no helper with the code below.
pub spec fn counts(season: Season, meet_result: MeetResult) -> Bool {
  season.roster.has(meet_result.sender)
    and is_sanctioned(season, meet_result)
    and (not needs_reading(meet_result.event)
      or (meet_result.wind is some(wind) and wind.units <= 20))
}

spec fn is_sanctioned(season: Season, meet_result: MeetResult) -> Bool {
  season.calendar.meets.has(MeetDay { name_key: meet_result.meet.key, date: meet_result.date })
}

// Returns why a mark doesn't count, or none if it does.
pub fn refusal(season: Season, meet_result: MeetResult) -> Refusal? {
  claim (result is none) == counts(season, meet_result)

  if not season.roster.has(meet_result.sender) { return :unrostered_sender }
  if not season.calendar.meets.has(meet_result.meet_day()) { return :unsanctioned_meet }
  if not meet_result.event.is_wind_affected() { return none }
  wind = meet_result.wind else return :no_wind_reading
  if wind > max_tailwind { :wind_aided } else { none }
}

// The wind rule, for the cell as the director wrote it.
pub proof fn the_written_wind_decides(season: Season, row: sheets.Row, meet_result: MeetResult) {
  require results.states(row, meet_result.sender, meet_result)
  require needs_reading(meet_result.event)

  spec is_approved = season.roster.has(meet_result.sender) and is_sanctioned(season, meet_result)

  claim if row.cell("wind") returns written {
    counts(season, meet_result)
      == (is_approved and winds.tenths_in(written) is some(tenths) and tenths <= 20)
  }

  claim if row.cell("wind") returns "+2.0" and is_approved { counts(season, meet_result) }
  claim if row.cell("wind") returns written and (written == "+2.1" or written == "") {
    not counts(season, meet_result)
  }
}

// Names the result, and says why it doesn't count.
pub fn Refusal.explain(self, meet_result: MeetResult) -> Text {
  reason = match self {
    :unrostered_sender => "{meet_result.sender} isn't on the roster"
    :unsanctioned_meet => "{meet_result.meet} on {meet_result.date} isn't on the calendar"
    :no_wind_reading => "there's no wind reading"
    :wind_aided => "the wind was {meet_result.wind_text()}, which is over +{max_tailwind}"
  }

  "{meet_result.brief()}: {reason}"
}
