{
  "draft": {
    "corners": [
      {"x": 0, "y": 0},
      {"x": 2640, "y": 0},
      {"x": 2640, "y": 1200},
      {"x": 2340, "y": 1416},
      {"x": 0, "y": 1416}
    ],
    "entrances": [
      {"x": 144, "y": 0},
      {"x": 2496, "y": 0}
    ],
    "door": {"x": 1140, "y": 1512},
    "trees": [
      {"at": {"x": 1800, "y": 708}, "radius": 72},
      {"at": {"x": 840, "y": 72}, "radius": 48}
    ],
    "islands": [
      {"from": {"x": 0, "y": 1224}, "to": {"x": 240, "y": 1416}}
    ],
    "aisles": [
      {"from": {"x": 96, "y": 0}, "to": {"x": 96, "y": 1062}, "is_always_one_way": true},
      {"from": {"x": 96, "y": 1062}, "to": {"x": 2544, "y": 1062}, "left": "deg60", "right": "deg60"},
      {"from": {"x": 96, "y": 354}, "to": {"x": 2544, "y": 354}, "left": "deg60", "right": "deg60"},
      {"from": {"x": 2544, "y": 1062}, "to": {"x": 2544, "y": 0}, "is_always_one_way": true}
    ]
  },
  "layouts": {
    "Square": {
      "corners": [
        {"x": 0, "y": 0},
        {"x": 2640, "y": 0},
        {"x": 2640, "y": 1200},
        {"x": 2340, "y": 1416},
        {"x": 0, "y": 1416}
      ],
      "entrances": [
        {"x": 144, "y": 0},
        {"x": 2496, "y": 0}
      ],
      "door": {"x": 1140, "y": 1512},
      "trees": [
        {"at": {"x": 1800, "y": 708}, "radius": 72},
        {"at": {"x": 840, "y": 72}, "radius": 48}
      ],
      "islands": [
        {"from": {"x": 0, "y": 1224}, "to": {"x": 240, "y": 1416}}
      ],
      "aisles": [
        {"from": {"x": 144, "y": 0}, "to": {"x": 144, "y": 1056}},
        {"from": {"x": 0, "y": 1056}, "to": {"x": 2640, "y": 1056}, "left": "deg90", "right": "deg90"},
        {"from": {"x": 0, "y": 360}, "to": {"x": 2640, "y": 360}, "right": "deg90"}
      ]
    },
    "Sixty": {
      "corners": [
        {"x": 0, "y": 0},
        {"x": 2640, "y": 0},
        {"x": 2640, "y": 1200},
        {"x": 2340, "y": 1416},
        {"x": 0, "y": 1416}
      ],
      "entrances": [
        {"x": 144, "y": 0},
        {"x": 2496, "y": 0}
      ],
      "door": {"x": 1140, "y": 1512},
      "trees": [
        {"at": {"x": 1800, "y": 708}, "radius": 72},
        {"at": {"x": 840, "y": 72}, "radius": 48}
      ],
      "islands": [
        {"from": {"x": 0, "y": 1224}, "to": {"x": 240, "y": 1416}}
      ],
      "aisles": [
        {"from": {"x": 96, "y": 0}, "to": {"x": 96, "y": 1062}, "is_always_one_way": true},
        {"from": {"x": 96, "y": 1062}, "to": {"x": 2544, "y": 1062}, "left": "deg60", "right": "deg60"},
        {"from": {"x": 96, "y": 354}, "to": {"x": 2544, "y": 354}, "left": "deg60", "right": "deg60"},
        {"from": {"x": 2544, "y": 1062}, "to": {"x": 2544, "y": 0}, "is_always_one_way": true}
      ]
    },
    "Mixed": {
      "corners": [
        {"x": 0, "y": 0},
        {"x": 2640, "y": 0},
        {"x": 2640, "y": 1200},
        {"x": 2340, "y": 1416},
        {"x": 0, "y": 1416}
      ],
      "entrances": [
        {"x": 144, "y": 0},
        {"x": 2496, "y": 0}
      ],
      "door": {"x": 1140, "y": 1512},
      "trees": [
        {"at": {"x": 1800, "y": 708}, "radius": 72},
        {"at": {"x": 840, "y": 72}, "radius": 48}
      ],
      "islands": [
        {"from": {"x": 0, "y": 1224}, "to": {"x": 240, "y": 1416}}
      ],
      "aisles": [
        {"from": {"x": 96, "y": 0}, "to": {"x": 96, "y": 1056}, "is_always_one_way": true},
        {"from": {"x": 24, "y": 1056}, "to": {"x": 2616, "y": 1056}, "left": "deg90", "right": "deg90"},
        {"from": {"x": 96, "y": 318}, "to": {"x": 2544, "y": 318}, "left": "deg45", "right": "deg45"},
        {"from": {"x": 2544, "y": 1056}, "to": {"x": 2544, "y": 0}, "is_always_one_way": true}
      ]
    }
  }
}
