// Time is counted in hours of summer. Nothing moves under the snow, so winters take none.

pub const summer_count = 5
pub const days_per_summer = 24
pub const hours_per_day = 24
pub const hours_per_summer = days_per_summer * hours_per_day
pub const last_hour = summer_count * hours_per_summer

pub type Hour = Int where 0 <= it <= last_hour
pub type Summer = Int where 1 <= it <= summer_count

pub fn is_in_game(hour: Int) -> Bool { 0 <= hour <= last_hour }

pub fn summer_of(hour: Int) -> Int { hour / hours_per_summer + 1 }
pub fn day_of(hour: Int) -> Int { hour % hours_per_summer / hours_per_day + 1 }

expect (summer_of(0), day_of(0)) == (1, 1)
expect (summer_of(575), day_of(575)) == (1, 24)
expect (summer_of(600), day_of(600)) == (2, 2)
