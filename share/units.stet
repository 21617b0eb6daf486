// The units that the server and the page both count in. A form shows the message that follows each
// `where`.

pub type Tenths = Decimal(1)

// How far a gate is below the headgate.
pub type Miles = Tenths where 0 <= it <= 25, "Enter a distance from 0 to 25 miles."

// How much of the ditch a farm owns.
pub type Shares = Int where 1 <= it <= 10_000, "Enter a whole number from 1 to 10,000."

pub type Name = Text
  where not it.is_blank() and it.char_count() <= 40, "Enter a name of up to 40 characters."

// In cubic feet a second.
pub type Flow = Tenths where 0 <= it <= 500, "Enter a flow from 0 to 500 cfs."

// The books are kept in whole cubic feet, so that nothing is ever lost to rounding.
pub type CubicFeet = Int where 0 <= it <= max_acre_feet * cubic_feet_per_acre_foot

pub const cubic_feet_per_acre_foot = 43_560
pub const max_acre_feet = 100_000

// A time, in whole minutes since 1970.
pub type Minute = Int

// How long before its report a gate was opened or closed.
pub type MinutesAgo = Int where 0 <= it <= 60, "Enter a whole number of minutes, from 0 to 60."

pub fn minute_of(moment: Moment) -> Minute {
  claim result * 60_000_000 <= moment.micros() < (result + 1) * 60_000_000

  moment.seconds().floor_div(60)
}

pub fn moment_of(minute: Minute) -> Moment { Moment.from_seconds(minute * 60) }

// A tenth of a cubic foot a second is six cubic feet a minute.
pub fn per_minute(flow: Flow) -> Size { flow.units * 6 }

pub type AcreFeet = Decimal(2)

// A season's supply, in whole acre-feet.
pub type Supply = Int
  where 1 <= it <= max_acre_feet, "Enter a whole number of acre-feet, from 1 to 100,000."

// The water that one turn brings for each share.
pub type TurnSize = AcreFeet where 0.01 <= it <= 100, "Enter from 0.01 to 100 acre-feet."

pub type Reason = Text
  where not it.is_blank() and it.char_count() <= 300, "Say why, in up to 300 characters."

// To the nearest hundredth.
pub fn acre_feet(cubic_feet: Size) -> AcreFeet {
  AcreFeet.units((cubic_feet * 100 + cubic_feet_per_acre_foot / 2) / cubic_feet_per_acre_foot)
}

// Rounds three amounts so that their figures still add up to the figure for the whole.
pub fn rounded_parts(
  first: CubicFeet,
  second: CubicFeet,
  third: CubicFeet,
) -> (AcreFeet, AcreFeet, AcreFeet) {
  claim result.0 + result.1 + result.2 == acre_feet(first + second + third)
  claim result.0 == acre_feet(first) and result.1 >= 0 and result.2 >= 0

  (one, two) = (acre_feet(first), acre_feet(first + second))
  (one, two - one, acre_feet(first + second + third) - two)
}
