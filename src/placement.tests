import ./bodies { entries_of }
import ./pages { form_with }

fn placed(fields: Str, short: Str, is_whole: Bool = true) -> Placement {
  place(form_with(fields), entries_of(short), is_whole)
}

const box_then_text = "<input type='checkbox' name='a' value='1'/><input name='a'/>"

test "what follows an entry decides which control sent it" {
  expect placed(box_then_text, "a=1") == :placed([0, 0, 1])
  expect placed(box_then_text, "a=1 a=1") == :placed([0, 1, 2])
  expect placed(box_then_text, "a=2 a=1") == :stuck_at_entry(1)
  expect placed(box_then_text, "") == :stuck_at_control(1)
}

test "repeated rows keep their order" {
  rows = "<input name='name'/><input name='age'/>".repeat(2)
  expect placed(rows, "name=Ann age=40 name=Bob age=17") == :placed([0, 1, 2, 3, 4])
  expect placed(rows, "name=Ann name=Bob age=40 age=17") == :stuck_at_entry(1)
}

test "a radio group is answered once, however far apart its radios are" {
  fields = "<input type='radio' name='r' value='1' checked=''/><input name='t'/>"
    + "<input type='radio' name='r' value='2'/>"
  expect placed(fields, "r=1 t=") == :placed([0, 1, 2, 2])
  expect placed(fields, "t= r=2") == :placed([0, 0, 1, 2])
  expect placed(fields, "r=1 t= r=2") == :stuck_at_entry(2)
  expect placed(fields, "t=") == :stuck_at_control(2)
}

test "a damaged body only has to start well" {
  fields = "<input name='a'/><input type='image'/>"
  expect placed(fields, each("", "a=", "a= x=1", "a= x=1 y=1"), false) == :started
  expect placed(fields, "x=1", false) == :stuck_at_entry(0)
}

test "the check refuses wrong placements" {
  form = form_with("<input type='radio' name='r' checked=''/>".repeat(2) + "<input name='t'/>")
  expect is_valid(form, entries_of("r=on t="), [0, 0, 1, 2])
  expect not is_valid(form, entries_of("r=on r=on t="), [0, 1, 2, 3])
  expect not is_valid(form, entries_of("t="), [0, 0, 0, 1])
  expect not is_valid(form, entries_of("r=on"), [0, 1, 1, 1])
  expect not is_valid(form, entries_of("r=on t= t="), [0, 1, 1, 2])
  expect not is_valid(form, entries_of("t= r=on t="), [1, 2, 2, 3])
  expect not is_valid(form, entries_of("r=on t="), [0, 1, 0, 2])
  expect not is_valid(form, entries_of("r=on t="), [0, 1, 2])
}
