{
  "viewport": {"width": 400, "height": 800},
  "frames": [
    {"at": 0, "elements": [
      {"id": "slot", "rect": {"x": 0, "y": 100, "width": 400, "height": 0}},
      {"id": "text", "rect": {"x": 0, "y": 100, "width": 400, "height": 100}}
    ]},
    {"at": 300, "elements": [
      {"id": "slot", "rect": {"x": 0, "y": 100, "width": 400, "height": 50}},
      {"id": "ad-3c", "rect": {"x": 0, "y": 100, "width": 400, "height": 50}, "parent": "slot"},
      {"id": "text", "rect": {"x": 0, "y": 150, "width": 400, "height": 100}}
    ]}
  ]
}
