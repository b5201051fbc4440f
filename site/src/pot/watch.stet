// The cook's watch, which runs twenty times as fast as a real one.

const ticks_a_watch_second = 3
pub const ticks_a_minute = 60 * ticks_a_watch_second

pub fn seconds(ticks: Int) -> Int { ticks / ticks_a_watch_second }

pub fn shown(seconds: Int) -> Text { "{seconds / 60}:{(seconds % 60).zero_pad(2)}" }

expect shown(seconds(1440)) == "8:00"
expect shown(65) == "1:05" and shown(0) == "0:00"
