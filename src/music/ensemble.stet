// The instruments and the singers.
import /share/compass { Clef, Compass, Range }

// A form shows the message that follows each `where`.
pub type Name = Text
  where not it.is_blank() and it.char_count() <= 80, "Enter a name of up to 80 characters."

pub data Instrument { name: Name, clef: Clef, compass: Compass, player_ids: List<Text> = [] }

// A shift has to fit `range`, and ranks higher the more of it is `comfortable`.
pub data Singer {
  name: Name,
  clef: Clef,
  range: Range,
  comfortable: Range,
  account_id: Text? = none,

  // Whether the director typed each end of `comfortable`, which then stays when `range` is widened.
  is_comfortable_low_typed: Bool = false,
  is_comfortable_high_typed: Bool = false,
} where range.low.pitch <= comfortable.low.pitch and comfortable.high.pitch <= range.high.pitch
