import ./bodies { entries_of, entry }
import ./browser { Item, Items, Visit, pick_body, words }
import ./pages { form_with, radios }
import ./reasons { Case }
import ./submission { Ending, Entry }
import ./typing { Keys, Textarea }

fn verdict_on(fields: Str, short: Str, take ending: Ending = :whole) -> Verdict {
  judge_all_fields(form_with(fields), Submission { entries: entries_of(short), ending })
}

fn conflicts_in(fields: Str, short: Str, take ending: Ending = :whole) -> List<Conflict> {
  if verdict_on(fields, short, ending) is :ruled_out(found) { found } else { [] }
}

const boxes =
  "<input type='checkbox' name='b' value='1'/><input type='checkbox' name='b' value='2'/>"

test "an unchecked box isn't lost, but a text field is" {
  expect verdict_on(boxes, each("", "b=1", "b=2", "b=1 b=2")) is :fits(_)
  expect conflicts_in(boxes + "<input name='t'/>", "") == [:too_few("t", 0, 1)]
}

test "a hidden field that backs up a box is always sent" {
  fields = "<input type='hidden' name='b' value='0'/>" + boxes
  expect verdict_on(fields, each("b=0", "b=0 b=2")) is :fits(_)
  expect conflicts_in(fields, "b=1") == [:lost("b", 1)]
  expect conflicts_in(fields, "b=9") == [:not_offered(entry("b=9"))]
}

test "repeated fields keep their order and count" {
  drivers = "<input name='d'/>".repeat(2)
  expect conflicts_in(drivers, "d=Ann") == [:too_few("d", 1, 2)]
  expect conflicts_in(drivers, "d=Ann d=Ann d=Ann") == [:too_many("d", 3, 2)]
  expect conflicts_in(boxes, "b=2 b=1") == [:out_of_order(entry("b=1"), entry("b=2"))]
  expect conflicts_in(boxes, "b=1 b=1") == [:out_of_order(entry("b=1"), entry("b=1"))]
}

test "two answers from a radio group are flagged, whatever they are and however the body ends" {
  short = each("r=1 r=2", "r=1 r=1", "r=8 r=9", "r=1 r@file")
  expect conflicts_in(radios, short, each(Ending.whole, :cut_off)) == [:two_answers("r")]
}

test "a field that shares a radio group's name isn't a second answer, and doesn't hide one" {
  hidden = "<input type='hidden' name='r'/>" + radios
  expect verdict_on(hidden, "r= r=1") is :fits(_)
  expect conflicts_in(hidden, each("r= r=1 r=2", "r=1 r=2")).has(:two_answers("r"))

  other = radios + "<input name='r'/>"
  expect verdict_on(other, "r=1 r=2") is :fits(_)
  expect conflicts_in(other, "r=1 r=2 r=") == [:two_answers("r")]
}

test "a hidden default hides no second answer, even one with its own value" {
  fields = "<input type='hidden' name='r' value='1'/>" + radios
  expect verdict_on(fields, each("r=1", "r=1 r=1", "r=1 r=2")) is :fits(_)
  short = each("r=1 r=1 r=2", "r=1 r=1 r=1", "r=1 r=8 r=9")
  expect conflicts_in(fields, short, each(Ending.whole, :cut_off)) == [:two_answers("r")]
}

test "every field at fault is named" {
  fields = "<input name='off' disabled=''/><input type='hidden' name='v' value='2'/>"
    + "<input type='file' name='f'/><input type='radio' name='r' checked=''/>"
  expect conflicts_in(fields, "off=1 v=1 new=1") == [
    :disabled("off"),
    :not_offered(entry("v=1")),
    :unknown("new"),
    :too_few("f", 0, 1),
    :too_few("r", 0, 1),
  ]
}

test "hard wrapping doesn't let a read-only or hidden field have any value" {
  field = each(
    "<textarea name='a' readonly='' wrap='hard' cols='9'>Terms2026</textarea>",
    "<input name='a' type='hidden' wrap='hard' value='Terms2026'/>",
  )
  expect verdict_on(field, "a=Terms2026") is :fits(_)
  expect conflicts_in(field, "a=Terms2027") == [:not_offered(entry("a=Terms2027"))]
}

test "a slider can't stop between its steps" {
  slider = "<input name='excess' type='range' max='1000' step='250'/>"
  expect verdict_on(slider, each("excess=0", "excess=250", "excess=1000")) is :fits(_)
  expect conflicts_in(slider, "excess=100") == [:not_offered(entry("excess=100"))]
  expect verdict_on(slider.replace("250", "any"), "excess=100.5") is :fits(_)

  fine = "<input name='a' type='range' min='0.1' max='1e12' step='0.01'/>"
  expect verdict_on(fine, each("a=0.3", "a=999999999999.97")) is :fits(_)
}

test "a list box whose choice was cleared isn't lost data" {
  list = "<select name='a' size='3'><option selected=''>1</option><option>2</option></select>"
  expect verdict_on(list + "<input name='t'/>", "t=") is :fits(_)
}

test "a script is no part of an option's text" {
  menu = "<select name='cover'><option>Basic<script>track()</script></option></select>"
  expect verdict_on(menu, "cover=Basic") is :fits(_)
  expect conflicts_in(menu, "cover=Basictrack()") == [:not_offered(entry("cover=Basictrack()"))]
}

test "no control sends a garbled value" {
  form = form_with(each("<input name='a'/>", "<input name='a' type='file'/>"))
  garbled = Entry { name: "a", value: :garbled }
  expect judge_all_fields(form, Submission { entries: [garbled], ending: :whole })
    == :ruled_out([:not_offered(garbled)])
}

test "exactly one button is clicked" {
  fields = "<button name='go'/><input type='image' name='map'/>"
  expect verdict_on(fields, each("go=", "map.x=1 map.y=2")) is :fits(_)
  expect conflicts_in(fields, "go= map.x=1 map.y=2") == [:two_buttons(["go", "map.x"])]
  expect conflicts_in(fields, "") == [:no_button(["go", "map.x"])]
  expect conflicts_in(fields, "map.x=1") == [:lost("map.y", 1)]
  expect conflicts_in(fields, "map.y=1") == [:lost("map.x", 1)]
  expect verdict_on(fields + "<input name='map.x'/>", "go= map.x=1") is :fits(_)
}

test "no one button is called missing, since another could have been clicked" {
  expect conflicts_in("<input name='a'/><button name='a'/><button name='b'/>", "a=")
    == [:no_button(["a", "b"])]
}

test "a click's first coordinate isn't blamed for what happens to its second" {
  image = "<input type='image'/>"
  expect conflicts_in(image + "<input name='t'/>", "x=1 t= y=2")
    == [:out_of_order(entry("t="), entry("x=1"))]
  expect conflicts_in("<input name='y'/>" + image, "y=2 x=1") == [:lost("y", 1)]
}

test "a form that isn't sent as multipart sent none of these bodies" {
  expect conflicts_in("<button formmethod='get'/>", "") == [:never_posts_multipart]
}

test "a damaged body never fits, even with every field, and nothing is lost from it" {
  ending = each(Ending.cut_off, :malformed(:data_after_end))
  fields = "<input name='a'/><input name='b'/>"
  expect verdict_on(fields, each("", "a=1", "a=1 b=2"), ending) == :possible
  expect conflicts_in(fields, "c=1", ending) == [:unknown("c")]
}

fn fits_text(form: Form, take text: Text) -> Bool {
  entries: List<Entry> = [Entry { name: "a", value: :text(text) }]
  judge_all_fields(form, Submission { entries, ending: :whole }) is :fits(_)
}

test "a read-only textarea sends its own text, wrapped anywhere, and no other" (
  area: Textarea,
  other: Keys,
  wraps: List<Bool>,
) {
  form = form_with(area.markup("readonly=''"))
  expect fits_text(form, area.sends(area.initial, wraps))

  // Wrapping only ever adds line breaks.
  own = area.sends(area.initial, [])
  text = area.sends(other, wraps)
  if text != own and fits_text(form, text) {
    expect area.is_wrapped and text.size > own.size
    expect text.replace("\n", "") == own.replace("\n", "")
  }
}

test "a list of addresses isn't sent with a space after its comma" {
  form = form_with("<input name='a' type='email' multiple=''/>")
  expect fits_text(form, "a@b,c@d")
  expect not fits_text(form, "a@b, c@d")
}

table Padding    | text: Str | is_stripped: Bool {
  nothing        | ""        | false
  space          | " "       | true
  tab            | "\t"      | true
  line_feed      | "\n"      | true
  form_feed      | "\u{c}"   | true
  vertical_tab   | "\u{b}"   | false
  no_break_space | "\u{a0}"  | false
}

test "an email field sends its addresses just if none has ASCII white space around it" (
  paddings: List<(Padding, Padding)>,
) {
  multiple = if paddings.size > 1 { "multiple=''" } else { each("", "multiple=''") }
  form = form_with("<input name='a' type='email' {multiple} {each("", "readonly=''")}/>", ["a"])
  address = each("a@b", "not one")
  text = paddings.map(((before, after)) => "{before.text}{address}{after.text}").join(",")
  expect fits_text(form, text)
    == not paddings.any(((before, after)) => before.is_stripped or after.is_stripped)
}

// A slider's numbers are in tenths, which a float can't hold exactly.
type Tenths = Int where -40 <= it <= 40

fn decimal(tenths: Int) -> Text { (F64(tenths) / 10.0).to_fixed(1) }

fn attribute(name: Str, tenths: Tenths?) -> Text {
  if tenths is some(number) { " {name}='{decimal(number)}'" } else { "" }
}

test "a slider sends just the values that it can stop at" (
  low: Tenths?,
  high: Tenths,
  step: Tenths?,
  start: Tenths?,
) {
  form = form_with(
    "<input name='a' type='range'{attribute("min", low)}{attribute("max", high)}"
      + "{attribute("step", step)}{attribute("value", start)}/>"
  )

  // By the standard, steps count from min or else from value. If none is in range, any value is.
  tried = List.filled_by(83, at => at - 41)
  stride = if step is some(given) and given > 0 { given } else { 10 }
  in_range = tried.filter(tenths => (low else 0) <= tenths <= max(high, low else 0))
  stops = in_range.filter(tenths => (tenths - (low else start else 0)) % stride == 0)
  expect tried.filter(tenths => fits_text(form, decimal(tenths)))
    == if stops.is_empty() { in_range } else { stops }
}

// Returns the body, and those made from it by dropping, adding or swapping one entry.
fn neighbors_of(body: Str) -> List<Text> {
  sent = body.words().map(word => "{word} ")
  var neighbors: List<Text> = [body]
  for at in 0..=sent.size {
    before = sent[..at].join("")
    for word in words { neighbors.push("{before}{word} {sent[at..].join("")}") }
    if at < sent.size { neighbors.push(before + sent[at + 1..].join("")) }
    if at + 1 < sent.size {
      neighbors.push(before + sent[at + 1] + sent[at] + sent[at + 2..].join(""))
    }
  }

  neighbors
}

// The mistakes have to be those of a visit that sends the body, and no other may have fewer.
fn check_visits(items: [Item]) {
  form = form_with(browser.markup_of(items))
  for body in browser.bodies_of(items, 2) {
    verdict = judge_all_fields(form, Submission { entries: entries_of(body), ending: :whole })
    :fits(fit) = verdict else panic("{body} should fit")
    lines = fit.mistakes.map(mistake => Int(mistake.control.line))
    visits = browser.visits_sending(items, body)
    expect visits.has(Visit { body, mistaken_lines: lines })
    expect visits.filter(visit => visit.mistaken_lines.size < lines.size) == []
  }
}

test "every body that a model browser sends fits, with the fewest mistakes" (items: Items) {
  check_visits(items)
}

test "so it does where controls compete for the same entries" {
  for items in browser.crowded_forms(3) { check_visits(items) }
}

test "a changed body fits only if the model browser could send it too" (items: Items, pick: u16) {
  form = form_with(browser.markup_of(items))
  body = pick_body(items, 1, pick)
  sendable = browser.bodies_of(items, body.count("@f") + 1)
  for short in neighbors_of(body) {
    entries = entries_of(short)
    expect (judge_all_fields(form, Submission { entries, ending: :whole }) is :fits(_))
      == sendable.has(short)
    expect (judge_all_fields(form, Submission { entries, ending: :cut_off }) is :possible)
      == sendable.any(other => other.starts_with(short))
  }
}

fn check_reasons(items: [Item], bodies: [Text]) {
  most_files = bodies.map(body => body.count("@f")).max() else 0
  var case = Case {
    items,
    sendable: browser.bodies_of(items, most_files).map(body => entries_of(body)),
  }

  form = form_with(browser.markup_of(items))
  for body in bodies {
    case.entries = entries_of(body)
    for ending in [Ending.whole, :cut_off] {
      case.is_whole = ending == :whole
      :ruled_out(found) =
        judge_all_fields(form, Submission { entries: case.entries, ending }) else continue
      expect (body, found.filter(reason => not case.bears_out(reason))) == (body, [])
    }
  }
}

test "each reason is true of a body with one change" (items: Items, pick: u16) {
  check_reasons(items, neighbors_of(pick_body(items, 1, pick)))
}

type Picks = List<u8> where it.size <= 5

test "each reason is true of any body" (items: Items, picks: Picks) {
  check_reasons(items, [picks.map(pick => words[Int(pick) % words.size]).join(" ")])
}

test "each reason is true where controls compete for the same entries" {
  bodies: List<Text> = ["", "a=1", "a=2", "a=1 a=1", "a=1 a=2", "a=2 a=1", "a=2 a=2", "a=1 a=2 a=1"]
  for items in browser.crowded_forms(3) { check_reasons(items, bodies) }
}
