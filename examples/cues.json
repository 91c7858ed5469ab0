{
  "seed": 8,
  "seconds": 5,
  "wind": {"gusts": [{"start": 1, "seconds": 12, "speed": 8, "rise": 30}]},
  "sheets": [
    {
      "width_cm": 150, "height_cm": 120,
      "pegs": [{"cue": 2}, {"cue": 2.5}, {"cue": 3}, {"cue": 3.5}],
      "stripes": [{"color": "tomato", "width_cm": 10}, {"color": "#fff", "width_cm": 6}]
    },
    {"width_cm": 70, "height_cm": 100, "pegs": [60, 60]}
  ]
}
