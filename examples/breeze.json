{
  "seconds": 2,
  "wind": {"breeze": 3},
  "sheets": [
    {
      "width_cm": 150, "height_cm": 120, "pegs": [40, 40, 40],
      "stripes": [{"color": "tomato", "width_cm": 10}, {"color": "#fff", "width_cm": 6}]
    }
  ]
}
