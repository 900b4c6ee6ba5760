{
  "viewport": {"width": 400, "height": 800},
  "frames": [
    {"at": 0, "elements": [
      {"id": "slot", "rect": {"x": 0, "y": 100, "width": 400, "height": 0}},
      {"id": "text", "rect": {"x": 0, "y": 100, "width": 400, "height": 100}}
    ]},
    {"at": 2400, "elements": [
      {"id": "slot", "rect": {"x": 0, "y": 100, "width": 400, "height": 250}},
      {"id": "ad-91", "rect": {"x": 0, "y": 100, "width": 400, "height": 250}, "parent": "slot"},
      {"id": "text", "rect": {"x": 0, "y": 350, "width": 400, "height": 100}}
    ]}
  ]
}
