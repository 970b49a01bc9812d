import ./inputs

fn warning_for(rows: Str, pane: Str) -> Text? {
  warning(inputs.parse(",Ann,Bob\n{rows}").items, amounts.parse(pane) else panic("it's an amount"))
}

const one_item = "1 item has a color too small for a pane."

test "half a pane needs no warning, and nor does a color that's zero" {
  expect warning_for("Cat,5,10\nDog,0,0\nFern,0,5", "10") is none
  expect warning_for("Cat,5,10", "10.000001") == "{one_item} Try --pane 10."
}

test "the advice is the largest round amount that shows every hanging color" {
  expect warning_for("Cat,1.3,90", "10") == "{one_item} Try --pane 2.5."
  expect warning_for("Cat,0.000001,0", "1") == "{one_item} Try --pane 0.000002."
  expect warning_for("Cat,90,86\nDog,80,80.4\nFern,50,50", "10")
    == "2 items have a color too small for a pane. Try --pane 0.5."
}

test "there's no advice if --pane would refuse it, though an amount that isn't round would do" {
  expect warning_for("Cat,2000,0.7", "20") == "{one_item} Try --pane 1."
  expect warning_for("Cat,2000.000001,0.7", "20") == one_item
}
