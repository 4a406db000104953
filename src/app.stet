// The state of the interface, and what the player can do to it.
import ./clock { Minute }

pub data App { now: Minute = 12 * 60, is_paused: Bool = false }

pub fn App.new() -> App { App {} }
