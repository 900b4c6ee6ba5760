{
  "viewport": {"width": 400, "height": 800},
  "frames": [
    {"at": 0, "elements": [
      {"id": "slot", "rect": {"x": 0, "y": 100, "width": 400, "height": 0}},
      {"id": "text", "rect": {"x": 0, "y": 100, "width": 400, "height": 100}}
    ]},
    {"at": 900, "elements": [
      {"id": "slot", "rect": {"x": 0, "y": 100, "width": 400, "height": 90}},
      {"id": "ad-7f", "rect": {"x": 0, "y": 100, "width": 400, "height": 90}, "parent": "slot"},
      {"id": "text", "rect": {"x": 0, "y": 190, "width": 400, "height": 100}}
    ]}
  ]
}
