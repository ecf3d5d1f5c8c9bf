{
  "job": {
    "settings": {
      "unit": "inches",
      "kerf": 3175000,
      "offcut_length": 304800000,
      "offcut_width": 101600000
    },
    "parts": [
      {
        "name": "Side",
        "length": 876300000,
        "width": 590550000,
        "quantity": 4,
        "grain": "lengthwise"
      },
      {
        "name": "Door",
        "length": 609600000,
        "width": 374650000,
        "quantity": 4,
        "grain": "lengthwise"
      },
      {
        "name": "Bottom",
        "length": 723900000,
        "width": 590550000,
        "quantity": 2,
        "grain": "either"
      },
      {
        "name": "Shelf",
        "length": 717550000,
        "width": 508000000,
        "quantity": 2,
        "grain": "either"
      },
      {
        "name": "Drawer",
        "length": 755650000,
        "width": 152400000,
        "quantity": 2,
        "grain": "lengthwise"
      },
      {
        "name": "Rail",
        "length": 723900000,
        "width": 101600000,
        "quantity": 6,
        "grain": "either"
      }
    ],
    "stock": [
      {
        "name": "Maple ply",
        "length": 2438400000,
        "width": 1219200000,
        "count": 4,
        "kind": "sheet"
      },
      {
        "name": "Leftover",
        "length": 1016000000,
        "width": 660400000,
        "count": 1,
        "kind": "leftover"
      }
    ]
  },
  "layout": [
    {
      "id": {
        "stock": 0,
        "number": 1
      },
      "placements": [
        {
          "panel": {
            "part": 0,
            "number": 2
          },
          "x": 0,
          "y": 0,
          "is_turned": false,
          "is_pinned": true
        },
        {
          "panel": {
            "part": 0,
            "number": 3
          },
          "x": 0,
          "y": 593725000,
          "is_turned": false,
          "is_pinned": false
        },
        {
          "panel": {
            "part": 0,
            "number": 4
          },
          "x": 879475000,
          "y": 0,
          "is_turned": false,
          "is_pinned": false
        },
        {
          "panel": {
            "part": 1,
            "number": 1
          },
          "x": 1758950000,
          "y": 727075000,
          "is_turned": false,
          "is_pinned": false
        },
        {
          "panel": {
            "part": 2,
            "number": 1
          },
          "x": 1758950000,
          "y": 0,
          "is_turned": true,
          "is_pinned": false
        },
        {
          "panel": {
            "part": 2,
            "number": 2
          },
          "x": 879475000,
          "y": 593725000,
          "is_turned": false,
          "is_pinned": false
        }
      ]
    },
    {
      "id": {
        "stock": 0,
        "number": 2
      },
      "placements": [
        {
          "panel": {
            "part": 1,
            "number": 2
          },
          "x": 720725000,
          "y": 0,
          "is_turned": false,
          "is_pinned": false
        },
        {
          "panel": {
            "part": 1,
            "number": 3
          },
          "x": 720725000,
          "y": 377825000,
          "is_turned": false,
          "is_pinned": false
        },
        {
          "panel": {
            "part": 1,
            "number": 4
          },
          "x": 720725000,
          "y": 755650000,
          "is_turned": false,
          "is_pinned": false
        },
        {
          "panel": {
            "part": 3,
            "number": 1
          },
          "x": 0,
          "y": 0,
          "is_turned": false,
          "is_pinned": false
        },
        {
          "panel": {
            "part": 3,
            "number": 2
          },
          "x": 0,
          "y": 511175000,
          "is_turned": false,
          "is_pinned": false
        },
        {
          "panel": {
            "part": 4,
            "number": 1
          },
          "x": 1333500000,
          "y": 0,
          "is_turned": false,
          "is_pinned": false
        },
        {
          "panel": {
            "part": 4,
            "number": 2
          },
          "x": 1333500000,
          "y": 155575000,
          "is_turned": false,
          "is_pinned": false
        },
        {
          "panel": {
            "part": 5,
            "number": 1
          },
          "x": 2092325000,
          "y": 0,
          "is_turned": true,
          "is_pinned": false
        },
        {
          "panel": {
            "part": 5,
            "number": 2
          },
          "x": 2197100000,
          "y": 0,
          "is_turned": true,
          "is_pinned": false
        },
        {
          "panel": {
            "part": 5,
            "number": 3
          },
          "x": 2301875000,
          "y": 0,
          "is_turned": true,
          "is_pinned": false
        },
        {
          "panel": {
            "part": 5,
            "number": 4
          },
          "x": 1333500000,
          "y": 727075000,
          "is_turned": false,
          "is_pinned": false
        },
        {
          "panel": {
            "part": 5,
            "number": 5
          },
          "x": 1333500000,
          "y": 831850000,
          "is_turned": false,
          "is_pinned": false
        },
        {
          "panel": {
            "part": 5,
            "number": 6
          },
          "x": 1333500000,
          "y": 936625000,
          "is_turned": false,
          "is_pinned": false
        }
      ]
    },
    {
      "id": {
        "stock": 1,
        "number": 1
      },
      "placements": [
        {
          "panel": {
            "part": 0,
            "number": 1
          },
          "x": 0,
          "y": 0,
          "is_turned": false,
          "is_pinned": false
        }
      ]
    }
  ],
  "attempts": [],
  "stock_left": [
    {
      "name": "Maple ply",
      "length": 2438400000,
      "width": 1219200000,
      "count": 2,
      "kind": "sheet"
    },
    {
      "name": "Maple ply offcut",
      "length": 149225000,
      "width": 625475000,
      "count": 1,
      "kind": "leftover"
    },
    {
      "name": "Maple ply offcut",
      "length": 679450000,
      "width": 114300000,
      "count": 1,
      "kind": "leftover"
    },
    {
      "name": "Maple ply offcut",
      "length": 755650000,
      "width": 412750000,
      "count": 1,
      "kind": "leftover"
    },
    {
      "name": "Maple ply offcut",
      "length": 1104900000,
      "width": 177800000,
      "count": 1,
      "kind": "leftover"
    },
    {
      "name": "Maple ply offcut",
      "length": 717550000,
      "width": 196850000,
      "count": 1,
      "kind": "leftover"
    },
    {
      "name": "Maple ply offcut",
      "length": 377825000,
      "width": 311150000,
      "count": 1,
      "kind": "leftover"
    },
    {
      "name": "Leftover offcut",
      "length": 136525000,
      "width": 660400000,
      "count": 1,
      "kind": "leftover"
    }
  ]
}