// How figures and results are put into words.
import ./rules/pull { Bearing, Speed }

pub fn bearing_text(bearing: Bearing) -> Text { "{bearing}°" }

pub fn speed_text(speed: Speed) -> Text { "{speed / 100}.{(speed % 100).zero_pad(2)} m/s" }

expect speed_text(205) == "2.05 m/s"
