// Two neighbors' figures for the same things.
import ./amounts { Amount, Split }

pub data Item { label: Text, left: Amount, right: Amount }

pub fn Item.split(self) -> Split { amounts.split(@left, @right) }

pub fn Item.higher(self) -> Amount { max(@left, @right) }

pub fn Item.gap(self) -> Int { (@right - @left).abs() }

// `left` and `right` are the neighbors' names. If they were the same, the chart couldn't tell who
// had swapped.
pub data Quarrel { title: Text, left: Text, right: Text, items: List<Item> }
  where items.size >= 1, left != right

pub spec fn are_swapped(items: [Item], swapped: [Item]) -> Bool {
  swapped.size == items.size and every at, item in swapped {
    item.label == items[at].label and item.left == items[at].right and item.right == items[at].left
  }
}

pub fn Quarrel.swapped(self) -> Quarrel {
  claim result.title == @title and result.left == @right and result.right == @left
  claim are_swapped(@items, result.items)

  items = @items.map(item => Item { label: item.label, left: item.right, right: item.left })
  Quarrel { title: @title, left: @right, right: @left, items }
}

// Panics if the figures add up to more than an Amount, which `inputs.parse` refuses.
pub fn totals(items: [Item]) -> Split {
  claim result.ruby == items.sum(item => max(item.left - item.right, 0))
  claim result.violet == items.sum(item => min(item.left, item.right))
  claim result.blue == items.sum(item => max(item.right - item.left, 0))

  amounts.add_up(items.map(item => item.split())) else panic("the total was checked when read")
}
