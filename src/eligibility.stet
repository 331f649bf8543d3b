// Which marks count.
import ./events { Event }
import ./results { Performance }
import ./season { MeetDay, Season }
import ./winds { Wind }

const max_tailwind: Wind = 2.0

pub type Refusal = unrostered_sender | unsanctioned_meet | no_wind_reading | wind_aided

// The rules as the federation gives them. They share no helper with the code below.
pub spec fn counts(season: Season, performance: Performance) -> Bool {
  season.roster.has(performance.sender)
    and season.calendar.has(MeetDay { name_key: performance.meet.key, date: performance.date })
    and (not needs_reading(performance.event)
      or (performance.wind is some(wind) and wind.units <= 20))
}

spec fn needs_reading(event: Event) -> Bool {
  event is :field(:long_jump | :triple_jump) or (event is :track(_, metres) and metres <= 200)
}

// Returns why a mark doesn't count, or none if it does.
pub fn refusal(season: Season, performance: Performance) -> Refusal? {
  claim (result is none) == counts(season, performance)

  if not season.roster.has(performance.sender) { return :unrostered_sender }
  if not season.calendar.has(performance.meet_day()) { return :unsanctioned_meet }
  if not performance.event.is_wind_affected() { return none }
  wind = performance.wind else return :no_wind_reading
  if wind > max_tailwind { :wind_aided } else { none }
}

// Names the performance, and says why it doesn't count.
pub fn Refusal.explain(self, performance: Performance) -> Text {
  reason = match self {
    :unrostered_sender => "{performance.sender} isn't on the roster"
    :unsanctioned_meet => "{performance.meet} on {performance.date} isn't on the calendar"
    :no_wind_reading => "there's no wind reading"
    :wind_aided => "the wind was {performance.wind_text()}, which is over +{max_tailwind}"
  }

  "{performance.athlete}, {performance.event} {performance.mark}: {reason}"
}
