// Where the starter's speech bubble goes, so that it covers no tent and no name.
import ../rules/sight { Point }

pub const width = 180
pub const height = 52

// Its top left corner and its tail's path are measured from the starter's light.
pub data Bubble { x: Int, y: Int, tail: Str }

// It goes above the camper if it can, and otherwise beside the tent.
const choices = [
  Bubble { x: -80, y: -90, tail: "M10 -20L1 -40H26Z" },
  Bubble { x: -140, y: -80, tail: "M10 -14L-6 -30H18Z" },
  Bubble { x: -20, y: -80, tail: "M10 -14L2 -30H26Z" },
  Bubble { x: 40, y: -40, tail: "M20 -4L42 -24V-4Z" },
  Bubble { x: -250, y: -40, tail: "M-50 -4L-72 -24V-4Z" },
]

// `lights` has the starter's too.
pub fn beside(starter: Point, lights: [Point]) -> Bubble {
  choices.min_by(
    bubble => lights.count(light => bubble.covers_camp(light.x - starter.x, light.y - starter.y))
  ) else panic("there are always choices")
}

// A name is given the room that the longest takes on a phone, where they're largest.
fn Bubble.covers_camp(self, x: Int, y: Int) -> Bool {
  @overlaps(x - 58, y - 20, x + 20, y + 17) or @overlaps(x - 129, y + 14, x + 101, y + 76)
}

fn Bubble.overlaps(self, left: Int, top: Int, right: Int, bottom: Int) -> Bool {
  @x < right and left < @x + width and @y < bottom and top < @y + height
}
