// A hall, as it's saved.

// A form shows the message that follows each `where`.
pub type HallName = Text
  where not it.is_blank() and it.char_count() <= 60, "Enter a name of up to 60 characters."

pub type WalkLimit = Int where 1 <= it <= 99, "Enter a number of squares from 1 to 99."

pub data Hall { name: HallName, walk_limit: WalkLimit }
