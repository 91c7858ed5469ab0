{
  "seed": 5,
  "seconds": 9,
  "overload_steps": 30,
  "camera": {"angle": -10},
  "wind": {
    "breeze": 1.8,
    "heading": 40,
    "turbulence": 0.3,
    "gusts": [
      {"start": 0.8, "seconds": 2, "speed": 3.5},
      {"start": 3.2, "seconds": 5.2, "speed": 5.5, "heading": 45, "rise": 32}
    ]
  },
  "sheets": [
    {
      "width_cm": 160, "height_cm": 140, "weight_gsm": 110, "pegs": [2.8, 2.3, 3.6],
      "weave": "check",
      "stripes": [{"color": "#d8322f", "width_cm": 12}, {"color": "#fffaf2", "width_cm": 12}]
    },
    {
      "width_cm": 170, "height_cm": 150, "weight_gsm": 450, "pegs": [60, 60, 60],
      "stripes": [{"color": "#2f62b0", "width_cm": 10}, {"color": "#fbf8f0", "width_cm": 10}]
    },
    {
      "width_cm": 70, "height_cm": 116, "weight_gsm": 700, "pegs": [60, 60],
      "weave": "horizontal",
      "stripes": [
        {"color": "#f5bd36", "width_cm": 20}, {"color": "#fffaf2", "width_cm": 4},
        {"color": "#1e8f86", "width_cm": 4}, {"color": "#fffaf2", "width_cm": 4}
      ]
    },
    {"width_cm": 100, "height_cm": 110, "weight_gsm": 400, "pegs": [40, 40, 40]}
  ]
}
