// A job to try the planner on: two base cabinets.
import ./job { Job, Part, Stock, default_settings }
import ./length { inch }

const quarter = inch / 4

pub fn cabinets() -> Job {
  Job {
    settings: default_settings(:inches),
    parts: [
      Part {
        name: "Side",
        length: 138 * quarter,
        width: 93 * quarter,
        quantity: 4,
        grain: :lengthwise,
      },
      Part {
        name: "Door",
        length: 24 * inch,
        width: 59 * quarter,
        quantity: 4,
        grain: :lengthwise,
      },
      Part {
        name: "Bottom",
        length: 114 * quarter,
        width: 93 * quarter,
        quantity: 2,
        grain: :either,
      },
      Part { name: "Shelf", length: 113 * quarter, width: 20 * inch, quantity: 2, grain: :either },
      Part {
        name: "Drawer",
        length: 119 * quarter,
        width: 6 * inch,
        quantity: 2,
        grain: :lengthwise,
      },
      Part { name: "Rail", length: 114 * quarter, width: 4 * inch, quantity: 6, grain: :either },
    ],
    stock: [
      Stock { name: "Maple ply", length: 96 * inch, width: 48 * inch, count: 4, kind: :sheet },
      Stock { name: "Leftover", length: 40 * inch, width: 26 * inch, count: 1, kind: :leftover },
    ],
  }
}
