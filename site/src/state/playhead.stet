// The second of the open recording that's being looked at.
import ./desk

// This starts inside the sample's hold, where the most clocks overlap.
var wanted = 49 * 60

// It stays inside the recording, even if that gets shorter.
pub live second = @wanted.clamp(0, desk.length - 1)

pub fn seek(second: Int) { @wanted = second }
