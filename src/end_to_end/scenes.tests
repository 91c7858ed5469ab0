// The scenes that several tests run. Each is written out in full, with a parameter for each part
// that a test may choose.

// Two handkerchiefs. The second has pegs that can't bear its weight, so they let go at step
// `overload_steps`. By default, the shot ends at frame 3 and step 150.
pub fn handkerchiefs(
  seconds: F64 = 0.25,
  frames_per_second: Int = 12,
  overload_steps: Int = 60,
  lead_in_seconds: F64 = 4.0,
) -> Text {
  """
    \{
      "seed": 3, "seconds": {seconds}, "frames_per_second": {frames_per_second},
      "overload_steps": {overload_steps}, "lead_in_seconds": {lead_in_seconds},
      "wind": \{"breeze": 1, "gusts": [\{"start": 0, "seconds": 1, "speed": 4, "rise": 10}]},
      "sheets": [
        \{"width_cm": 12, "height_cm": 12, "pegs": [50, 50]},
        \{
          "width_cm": 12, "height_cm": 12, "weight_gsm": 200, "pegs": [1e-6, 1e-6], "weave": "check",
          "stripes": [\{"color": "red", "width_cm": 3}, \{"color": "#fff", "width_cm": 5}]
        }
      ]
    }
    """
}

// A shot that's quick enough to save many times over, and whose color tells its frames from
// another's. Unless its pegs hold, the second sheet's let go between frames 1 and 2.
pub fn brief_shot(last_frame: Int, color: Str, pegs_hold: Bool) -> Text {
  strength = if pegs_hold { 50.0 } else { 1e-6 }
  """
    \{
      "seed": 3, "seconds": {F64(last_frame) / 100.0}, "frames_per_second": 100,
      "overload_steps": 8, "lead_in_seconds": 0.02,
      "wind": \{"breeze": 1, "gusts": [\{"start": 0, "seconds": 1, "speed": 4, "rise": 10}]},
      "sheets": [
        \{"width_cm": 12, "height_cm": 12, "pegs": [50, 50]},
        \{
          "width_cm": 12, "height_cm": 12, "weight_gsm": 200, "pegs": [{strength}, {strength}],
          "weave": "check",
          "stripes": [\{"color": "{color}", "width_cm": 3}, \{"color": "#fff", "width_cm": 5}]
        }
      ]
    }
    """
}

// One small sheet in the default breeze, on pegs with these strengths or cues.
pub fn tea_towel(seconds: F64, frames_per_second: Int = 24, pegs: Str = "30, 30") -> Text {
  """
    \{
      "seconds": {seconds}, "frames_per_second": {frames_per_second},
      "sheets": [\{"width_cm": 40, "height_cm": 50, "pegs": [{pegs}]}]
    }
    """
}

// Three frames of a rising gust, on pegs with these strengths or cues.
pub fn rising_gust(pegs: Str) -> Text {
  """
    \{
      "seconds": 0.2, "frames_per_second": 10, "lead_in_seconds": 0.1, "overload_steps": 5,
      "wind": \{"gusts": [\{"start": 0, "seconds": 1, "speed": 12, "rise": 25}]},
      "sheets": [\{"width_cm": 20, "height_cm": 20, "pegs": [{pegs}]}]
    }
    """
}

// In `rising_gust`, all three of these pegs let go.
pub const three_cues = `{"cue": 0.06}, {"cue": 0.09}, {"cue": 0.12}`
