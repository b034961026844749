import ./bodies { entries_of }

fn sends_only(take kind: Kind, good: [Str], bad: [Str]) {
  control = Control { name: "a", kind }
  for short in good { expect control.can_send(entries_of(short)) }
  for short in bad { expect not control.can_send(entries_of(short)) }
}

test "a text field always sends one entry" {
  sends_only(:fixed("1"), ["a=1"], ["", "a=2", "b=1", "a=1 a=1"])
  sends_only(:typed(Input { format: :line }), ["a=", "a=1"], ["", "a=1 a=2", "a@f", "a@"])
}

test "only a slider is held to its limits" {
  sends_only(:typed(Input { format: :number, high: 5.0 }), ["a=6", "a="], ["a=six"])
  sends_only(:typed(Input { format: :range, low: 1.0, high: 5.0 }), ["a=1", "a=5"], ["a=0", "a=6"])
}

test "a box, a radio or a button sends its value or nothing" {
  sends_only(each(Kind.checkbox("1"), :radio("1"), :button("1")), ["", "a=1"], ["a=", "a=1 a=1"])
  sends_only(:button(none), ["", "a=Submit"], ["a@f"])
  sends_only(:image("y"), ["", "a=3 y=4"], ["a=3", "y=4", "y=4 a=3", "a=3 y=b", "a=3 y=4 y=4"])
}

test "a menu sends its options in their order" {
  sends_only(:menu(Menu { options: ["1", "2"] }), ["a=2"], ["", "a=3", "a=1 a=2"])
  sends_only(
    :menu(Menu { options: ["1", "2", "1"], is_multiple: true, may_be_empty: true }),
    ["", "a=1 a=1", "a=2 a=1", "a=1 a=2 a=1"],
    ["a=2 a=2", "a=1 a=1 a=2"],
  )
}

test "an upload sends its files, or one empty part" {
  sends_only(:upload(false), ["a@", "a@f"], ["", "a=f", "a@f a@g"])
  sends_only(:upload(true), ["a@", "a@f a@g"], ["", "a@ a@f", "a@ a@"])
}
