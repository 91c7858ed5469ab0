{
  "seed": 7,
  "seconds": 9,
  "overload_steps": 30,
  "camera": {"angle": -12},
  "wind": {
    "breeze": 1.8,
    "heading": 35,
    "turbulence": 0.45,
    "gusts": [
      {"start": 1, "seconds": 1.6, "speed": 4.5},
      {"start": 3.4, "seconds": 6.5, "speed": 5.5, "heading": 45, "rise": 22}
    ]
  },
  "sheets": [
    {
      "width_cm": 160, "height_cm": 140, "weight_gsm": 180, "pegs": [5, 4.5, 3.1],
      "weave": "check",
      "stripes": [{"color": "#d8322f", "width_cm": 12}, {"color": "#fffaf2", "width_cm": 12}]
    },
    {
      "width_cm": 170, "height_cm": 150, "weight_gsm": 450, "pegs": [60, 60, 60],
      "stripes": [{"color": "#2f62b0", "width_cm": 10}, {"color": "#fbf8f0", "width_cm": 10}]
    },
    {
      "width_cm": 70, "height_cm": 116, "weight_gsm": 700, "pegs": [60, 60],
      "weave": "horizontal",
      "stripes": [
        {"color": "#f5bd36", "width_cm": 20}, {"color": "#fffaf2", "width_cm": 4},
        {"color": "#1e8f86", "width_cm": 4}, {"color": "#fffaf2", "width_cm": 4}
      ]
    },
    {"width_cm": 100, "height_cm": 110, "pegs": [40, 40, 40]}
  ]
}
