// The four-bar that many of the examples start from, in the two poses that the owner draws it in.
import ./helpers { Hinge, assembly_text, blocks, entries }

pub const four_bar_parts: List<Text> = blocks(["frame", "crank", "rod", "rocker"])

// A motor drives the crank, whose pin carries the rod. That swings the rocker on its pivot.
pub data FourBar { drive: Hinge, crank_pin: Hinge, rocker_pin: Hinge, pivot: Hinge }

pub const leaning = FourBar {
  drive: Hinge {
    name: "drive",
    parts: ["frame", "crank"],
    point_mm: [0.0, 0.0, 0.0],
    is_powered: true,
  },
  crank_pin: Hinge { name: "elbow", parts: ["crank", "rod"], point_mm: [20.0, 40.0, 0.0] },
  rocker_pin: Hinge { name: "wrist", parts: ["rod", "rocker"], point_mm: [150.0, 90.0, 0.0] },
  pivot: Hinge {
    name: "pivot",
    parts: ["rocker", "frame"],
    point_mm: [140.0, 0.0, 0.0],
    limits_deg: [-30, 45],
  },
}

pub const upright = FourBar {
  ..leaning,
  crank_pin: Hinge { ..leaning.crank_pin, point_mm: [0.0, 40.0, 0.0] },
  rocker_pin: Hinge { ..leaning.rocker_pin, name: "knee", point_mm: [100.0, 80.0, 0.0] },
  pivot: Hinge { name: "pivot", parts: ["frame", "rocker"], point_mm: [100.0, 0.0, 0.0] },
}

pub fn FourBar.hinges(self) -> List<Hinge> { [@drive, @crank_pin, @rocker_pin, @pivot] }

pub fn four_bar_text(hinges: [Hinge], parts: [Text] = four_bar_parts) -> Text {
  assembly_text("frame", parts, entries(hinges))
}
