// Puts the whole scene together.
import ./agreement
import ./courtyard
import ./houses { wall_width }
import ./pictures { Picture }
import ./quarrels { Quarrel }
import ./scales
import ./wash { Wash }

pub type Width = Int where 60 <= it <= 1000

// The picture has an odd width, so that it has a middle column. It's only wider than `max_width` if
// very long figures need that.
pub fn draw(quarrel: Quarrel, max_width: Width) -> Picture {
  scale = scales.choose(quarrel.items.map(item => max(item.left, item.right)).max() else 0)
  laundry = Wash(quarrel.items, scale)
  odd_width = max_width - (1 - max_width % 2)

  var picture = Picture { width: max(odd_width, laundry.min_width() + 2 * wall_width) }
  roof_row = houses.draw_sky(edit picture, quarrel)
  laundry.draw(edit picture, wall_width)
  houses.draw(edit picture, roof_row, agreement.opening(quarrel.totals()))
  courtyard.draw(edit picture, quarrel, laundry.panes(), scale)
  picture
}
