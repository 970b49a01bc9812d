// An item's two figures, written as in "30 > 25", under its garment or in the basket.
import ./pictures { Picture, has_same_panes }
import ./quarrels { Item }
import ./units { Unit }

pub fn width(item: Item, unit: Unit) -> Int {
  unit.width(item.left) + " = ".size + unit.width(item.right)
}

pub fn draw(edit picture: Picture, center: Int, row: Int, item: Item, unit: Unit) {
  claim has_same_panes(picture, old picture)

  sign = if item.left > item.right { ">" } else if item.left < item.right { "<" } else { "=" }
  start = center - width(item, unit) / 2
  sign_column = start + unit.width(item.left) + 1
  picture.write(start, row, unit.format(item.left), :tinted(:ruby, :lettering))
  picture.draw(sign_column, row, sign, :scenery(:faint))
  picture.write(sign_column + 2, row, unit.format(item.right), :tinted(:blue, :lettering))
}
