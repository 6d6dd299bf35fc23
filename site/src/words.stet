// How figures and results are put into words.
import ./rules/physics { ticks_per_second }
import ./rules/pull { Bearing, Pull, Speed }
import ./rules/review { Advice, Remark }
import ./rules/snip { Snip }

pub fn bearing_text(bearing: Bearing) -> Text { "{bearing}°" }

pub fn speed_text(speed: Speed) -> Text { "{speed / 100}.{(speed % 100).zero_pad(2)} m/s" }

pub fn pull_text(pull: Pull) -> Text { "{bearing_text(pull.bearing)} at {speed_text(pull.speed)}" }

pub fn snip_text(snip: Snip) -> Text { "({snip.x}, {snip.y})".replace("-", "−") }

pub fn snips_text(snips: [Snip]) -> Text {
  spots = snips.map(snip_text)
  match spots {
    [] => "no snip"
    [spot] => "a snip at {spot}"
    else => "snips at {spots[..spots.size - 1].join(", ")} and {spots[spots.size - 1]}"
  }
}

expect snips_text([Snip { x: 1, y: -2 }, Snip { x: -3, y: 4 }, Snip { x: 0, y: 0 }])
  == "snips at (1, −2), (−3, 4) and (0, 0)"

pub fn seconds_text(tick: Int) -> Text { "{(F64(tick) / F64(ticks_per_second)).to_fixed(2)} s" }

expect speed_text(205) == "2.05 m/s"

pub fn remark_text(remark: Remark) -> Text {
  match remark {
    :served => "in place"
    :crowded => "crowded"
    :wrong_kind(kind) => "got a {kind.noun}"
    :toppled => "toppled"
    :on_floor => "on the floor"
    :unmoved => "never moved"
    :wrong_way => "went the wrong way"
    :wide(distance) => "{distance} cm astray"
    :short(distance) => "{distance} cm short"
    :too_far(distance) => "{distance} cm too far"
  }
}

pub table advice_text(advice: Advice) -> Str {
  :perfect  => "The table is set. Dinner is served!"
  :turn     => "Off the line. Try another direction."
  :slower   => "Too brisk. A slower pull drags them further."
  :faster   => "Too leisurely. A faster pull drags them less."
  :scissors => "A good pull. Look to your scissors."
  :nearly   => "A muddle. Change the angle a little."
}
