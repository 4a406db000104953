// The game's time, which moves in whole minutes.

// Minutes since midnight.
pub type Minute = Int

pub fn time_text(time: Minute) -> Text {
  "{(time / 60 % 24).zero_pad(2)}:{(time % 60).zero_pad(2)}"
}

expect time_text(9 * 60 + 5) == "09:05"
expect time_text(23 * 60 + 59) == "23:59"
