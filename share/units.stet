// The units that the server and the page both count in. A form shows the message that follows each
// `where`.

pub type Tenths = Decimal(1)

// How far a gate is below the headgate.
pub type Miles = Tenths where 0 <= it <= 25, "Enter a distance from 0 to 25 miles."

// How much of the ditch a farm owns.
pub type Shares = Int where 1 <= it <= 10_000, "Enter a whole number from 1 to 10,000."

pub type Name = Text
  where not it.is_blank() and it.char_count() <= 40, "Enter a name of up to 40 characters."
