// The clock of both kinds of run. It begins at hour 0 of day 0, and moves an hour at a time.

pub const start = Moment.epoch()

// A run and one more interval have to fit in the clock's range, which is about 18,000 years.
pub type Days = Int where 1 <= it <= 3_000_000, "must be from 1 to 3,000,000"

pub fn whole_days(duration: Duration) -> Int { duration / 24h }

pub fn start_of_day(day: Int) -> Moment { start + 24h * day }

pub fn day_of(moment: Moment) -> Int { whole_days(moment - start) }

pub fn hour_of(moment: Moment) -> Int { (moment - start) / 1h % 24 }
