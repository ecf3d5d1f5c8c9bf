{
  "job": {
    "settings": {
      "unit": "inches",
      "kerf": 3175000,
      "offcut_length": 304800000,
      "offcut_width": 101600000
    },
    "parts": [
      {
        "name": "Side",
        "length": 762000000,
        "width": 508000000,
        "quantity": 2,
        "grain": "lengthwise",
        "material": "3/4 maple"
      },
      {
        "name": "Top",
        "length": 2438400000,
        "width": 609600000,
        "quantity": 2,
        "grain": "lengthwise",
        "material": "3/4 maple"
      }
    ],
    "stock": [
      {
        "name": "Ply",
        "length": 2438400000,
        "width": 1219200000,
        "count": 1,
        "kind": "sheet",
        "material": "3/4 maple"
      },
      {
        "name": "Scrap",
        "length": 1016000000,
        "width": 660400000,
        "count": 1,
        "kind": "leftover",
        "material": "3/4 maple"
      }
    ]
  },
  "layout": [
    {
      "id": {
        "stock": 0,
        "number": 1
      },
      "placements": [
        {
          "panel": {
            "part": 0,
            "number": 2
          },
          "x": 0,
          "y": 0,
          "is_turned": false,
          "is_pinned": false
        },
        {
          "panel": {
            "part": 1,
            "number": 1
          },
          "x": 0,
          "y": 511175000,
          "is_turned": false,
          "is_pinned": false
        }
      ]
    },
    {
      "id": {
        "stock": 1,
        "number": 1
      },
      "placements": [
        {
          "panel": {
            "part": 0,
            "number": 1
          },
          "x": 0,
          "y": 0,
          "is_turned": false,
          "is_pinned": true
        }
      ]
    }
  ],
  "attempts": [],
  "stock_left": [
    {
      "name": "Ply offcut",
      "length": 1673225000,
      "width": 508000000,
      "count": 1,
      "kind": "leftover",
      "material": "3/4 maple"
    },
    {
      "name": "Scrap offcut",
      "length": 250825000,
      "width": 660400000,
      "count": 1,
      "kind": "leftover",
      "material": "3/4 maple"
    },
    {
      "name": "Scrap offcut",
      "length": 762000000,
      "width": 149225000,
      "count": 1,
      "kind": "leftover",
      "material": "3/4 maple"
    }
  ]
}