// Puts the whole scene together.
import ./pictures { Picture }
import ./quarrels { Quarrel }
import ./scales
import ./wash { Wash }

pub type Width = Int where 60 <= it <= 1000

const wall_width = 12

// The picture has an odd width, so that it has a middle column. It's only wider than `max_width` if
// very long figures need that.
pub fn draw(quarrel: Quarrel, max_width: Width) -> Picture {
  scale = scales.choose(quarrel.items.map(item => max(item.left, item.right)).max() else 0)
  laundry = Wash(quarrel.items, scale)
  odd_width = max_width - (1 - max_width % 2)

  var picture = Picture { width: max(odd_width, laundry.min_width() + 2 * wall_width) }
  laundry.draw(edit picture, wall_width)
  picture
}
