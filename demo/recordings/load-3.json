{
  "viewport": {"width": 400, "height": 800},
  "frames": [
    {"at": 0, "elements": [
      {"id": "slot", "rect": {"x": 0, "y": 100, "width": 400, "height": 0}},
      {"id": "text", "rect": {"x": 0, "y": 100, "width": 400, "height": 100}}
    ]},
    {"at": 700, "elements": [
      {"id": "slot", "rect": {"x": 0, "y": 100, "width": 400, "height": 120}},
      {"id": "ad-d2", "rect": {"x": 0, "y": 100, "width": 400, "height": 120}, "parent": "slot"},
      {"id": "text", "rect": {"x": 0, "y": 220, "width": 400, "height": 100}}
    ]}
  ]
}
