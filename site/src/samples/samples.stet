// Boards to try the page on. Each has a few mistakes in it on purpose.
import ../rules/job { Job }
import ../rules/variants { Variant }

const monitor_parts: Str = embed "monitor-parts.txt"
const monitor_positions: Str = embed "monitor-positions.txt"
const lamp_parts: Str = embed "lamp-parts.txt"
const lamp_positions: Str = embed "lamp-positions.txt"

pub fn monitor() -> Job {
  Job {
    name: "Air monitor rev B",
    parts_text: monitor_parts,
    positions_text: monitor_positions,
    variants: [
      Variant { id: 1, name: "Basic", boards: 1500 },
      Variant { id: 2, name: "Pro", boards: 600 },
      Variant { id: 3, name: "Outdoor", boards: 250 },
    ],
  }
}

pub fn lamp() -> Job {
  Job {
    name: "檯燈控制板",
    parts_text: lamp_parts,
    positions_text: lamp_positions,
    variants: [
      Variant { id: 1, name: "標準版", boards: 3000 },
      Variant { id: 2, name: "豪華版", boards: 800 },
    ],
  }
}
