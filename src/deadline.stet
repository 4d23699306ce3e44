// A calendar limit as the user writes it, and the moment that it stands for.
import time
import zone { LocalTime, Zone }

pub type Deadline =
  | exact(Moment)         // 2027-01-08T06:00:00+08:00
  | local(LocalTime)      // 2027-01-08T06:00
  | next(time.TimeOfDay)  // 06:00

pub fn Deadline.parse(text: Str) -> Deadline? {
  if time.TimeOfDay.parse(text) is some(time_of_day) { return :next(time_of_day) }
  if time.parse(text) is some(moment) { return :exact(moment) }
  (date, rest) = text.replace(" ", "T").cut('T')
  :local(LocalTime { date: try time.Date.parse(date), time: try time.TimeOfDay.parse(try rest) })
}

// Returns the first moment after `now` that fits, or none if the deadline has already passed.
pub fn Deadline.resolve(self, now: Moment, here: Zone) -> Moment? {
  claim if result is some(moment) { moment > now }

  candidates: List<Moment> = match self {
    :exact(moment) => [moment]
    :local(wall) => moments_of(wall, here)
    :next(time_of_day) => {
      today = here.to_local(now).date
      days: List<time.Date> = [today, try today.plus_days(1)]
      days.flat_map(date => moments_of(LocalTime { date, time: time_of_day }, here))
    }
  }

  candidates.first_where(moment => moment > now)
}

// When summer time ends, a time is shown twice. When it begins, one that's skipped is moved forward
// with the clocks.
fn moments_of(wall: LocalTime, here: Zone) -> List<Moment> {
  match here.to_moment(wall) {
    :unique(moment) | :skipped(_, moment) => [moment]
    :ambiguous(first, second) => [first, second]
  }
}
