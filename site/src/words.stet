// How figures and results are put into words.
import ./rules/pull { Bearing, Pull, Speed }

pub fn bearing_text(bearing: Bearing) -> Text { "{bearing}°" }

pub fn speed_text(speed: Speed) -> Text { "{speed / 100}.{(speed % 100).zero_pad(2)} m/s" }

pub fn pull_text(pull: Pull) -> Text { "{bearing_text(pull.bearing)} at {speed_text(pull.speed)}" }

expect speed_text(205) == "2.05 m/s"
