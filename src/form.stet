// What a form can send. A browser goes through the controls in order, and each adds a run of
// entries, which may be empty.
import ./file_kinds { FileKind }
import ./formats { Format }
import ./patterns { Pattern }
import ./submission { Entry, Value }

// The limits are ranks in the format, and the lengths count UTF-16 units, as a browser does.
pub data Input {
  format: Format,
  low: F64? = none,
  high: F64? = none,
  stops: Stops? = none,  // Only a slider has these.
  min_length: Int? = none,
  max_length: Int? = none,
  initial: Text = "",        // the text that the page puts in it
  is_wrapped: Bool = false,  // The browser adds a line break wherever it drew one.
  is_locked: Bool = false,   // The customer can't edit it.
  is_varying: Bool = false,  // The page fills it in anew for each visit, and it isn't validated.
}

// The ranks that are a whole number of steps from the base.
pub data Stops { base: F64, step: F64 }

// Returns the fraction of a step that lies between the rank and its nearest stop.
pub fn Stops.offset_of(self, rank: F64) -> F64 {
  steps = (rank - @base) / @step
  (steps - steps.round()).abs()
}

pub data Menu {
  options: List<Text>,  // the values of those that are enabled
  is_multiple: Bool = false,
  may_be_empty: Bool = false,
  has_blank_answer: Bool = false,  // An option that isn't the placeholder has no value.
}

pub type Kind =
  | fixed(Text)  // a hidden or read-only field
  | typed(Input)
  | checkbox(Text)
  | radio(Text)
  | menu(Menu)
  | upload(is_multiple: Bool)
  | button(Text?)        // With no value, a button sends a label of the browser's choice.
  | image(y_name: Text)  // It sends where it was clicked, with x under the control's name.
  | coordinate           // an image button whose other coordinate is ignored

// What a control asks of a value that isn't blank. It has no bearing on what the control can send.
pub type Constraint =
  | accept(List<FileKind>)
  | steps(List<Stops>)  // There's one for each way that a browser may read the attributes.
  | pattern(Pattern)
  | unchecked_pattern  // Browsers ignore it, or the audit can't be sure what it means.

// An enabled control that has a name, which is spelled as a browser sends it.
pub data Control {
  name: Text,
  kind: Kind,
  is_required: Bool = false,
  constraint: Constraint? = none,
  line: Size = 1,
} where not (kind is :image(y_name) and y_name == name)

// At most one control of a group sends anything.
pub type Group = radios(name: Text) | buttons

pub data Form {
  controls: List<Control>,
  // The groups that can't be left unanswered, such as radios of which one starts out checked.
  always_answered: List<Group> = [],
  disabled_names: Set<Text> = Set(),
  // The name of every control, even one that's disabled or a button that doesn't post multipart.
  all_names: Set<Text> = Set(),
  // The names that the audit passes over, each with the controls that had it, if any did.
  ignored: Map<Text, List<Control>> = Map(),
  sends_multipart: Bool = true,
  sends_urlencoded: Bool = false,
}

pub fn Control.group(self) -> Group? {
  match @kind {
    :radio(_) => :radios(@name)
    :button(_) | :image(_) | :coordinate => :buttons
    :fixed(_) | :typed(_) | :checkbox(_) | :menu(_) | :upload(_) => none
  }
}

pub fn Control.names(self) -> List<Text> {
  if @kind is :image(y_name) { [@name, y_name] } else { [@name] }
}

pub fn Control.has_name(self, name: Str) -> Bool {
  name == @name or (@kind is :image(y_name) and name == y_name)
}

// Whether the control sends an entry whatever the customer does. An empty text field does.
pub fn Control.always_sends(self) -> Bool {
  match @kind {
    :fixed(_) | :typed(_) | :upload(_) => true
    :menu(menu) => not menu.may_be_empty
    :checkbox(_) | :radio(_) | :button(_) | :image(_) | :coordinate => false
  }
}

// Returns the most entries that the control sends under one name, or none if there's no limit.
pub fn Control.most_entries(self) -> Int? {
  match @kind {
    :upload(true) => none
    :menu(menu) if menu.is_multiple => menu.options.size
    else => 1
  }
}

// Whether the entry could be one of the control's run.
pub fn Control.offers(self, entry: Entry) -> Bool {
  if not @has_name(entry.name) { return false }
  match entry.value {
    :text(text) => @kind.offers_text(text)
    :file(_, _, _) | :no_file => @kind is :upload(_)
    :garbled => false
    :cut => true
  }
}

fn Kind.offers_text(self, text: Str) -> Bool {
  match self {
    :fixed(value) | :checkbox(value) | :radio(value) => text == value
    :typed(input) => input.can_hold(text)
    :menu(menu) => menu.options.any(option => option == text)
    :button(value) => if value is some(label) { text == label } else { true }
    :image(_) | :coordinate => text.to_int() is not none
    :upload(_) => false
  }
}

// A slider can't be moved past its limits or off its stops, where anything can be typed into other
// inputs.
fn Input.can_hold(self, text: Str) -> Bool {
  if @is_locked { return @is_untouched(text) }
  @format.can_hold(text) and (@format != :range or (@is_in_limits(text) and @is_at_stop(text)))
}

fn Input.is_at_stop(self, text: Str) -> Bool {
  stops = @stops else return true
  rank = @format.rank(text) else return true
  stops.offset_of(rank) <= rounding * (1.0 + (rank.abs() + stops.base.abs()) / stops.step)
}

// A float can't hold a step of 0.1 exactly, so this much of a slider's value may be rounding.
pub const rounding = 1e-12

// A typed value is exact, but reading it and counting its steps in floats may lose this much of it.
pub const float_error = 4.0 * F64.epsilon()

// Whether the input could send this if the customer left it alone.
pub fn Input.is_untouched(self, text: Str) -> Bool {
  var matched = 0
  for byte in text.bytes {
    if @initial.bytes.get(matched) == byte {
      matched += 1
    } else if byte != '\n' or not @is_wrapped {
      return false
    }
  }

  matched == @initial.size
}

pub fn Input.is_in_limits(self, text: Str) -> Bool {
  rank = @format.rank(text) else return true
  is_high_enough = rank >= (@low else rank)
  is_low_enough = rank <= (@high else rank)

  // A range of times may pass midnight.
  if @format == :time and @low is some(low) and @high is some(high) and low > high {
    return is_high_enough or is_low_enough
  }

  is_high_enough and is_low_enough
}

// Whether the control could send exactly these entries, in this order.
pub fn Control.can_send(self, run: [Entry]) -> Bool {
  // A control accounts only for entries of its own name, and for no more or fewer than it sends.
  claim if result {
    every entry in run { @has_name(entry.name) }
  }

  claim if result and @kind is :fixed(_) | :typed(_) { run.size == 1 }
  claim if result and @kind is :checkbox(_) | :radio(_) | :button(_) { run.size <= 1 }

  // A box may always be left unchecked.
  claim if @kind is :checkbox(_) and run.is_empty() { result }

  @can_begin(run) and @can_stop_after(run.size)
}

pub fn Control.can_stop_after(self, count: Int) -> Bool {
  if count == 0 { not @always_sends() } else { @kind is not :image(_) or count == 2 }
}

// Whether these could be the control's first entries, in a body that stops after them.
pub fn Control.can_begin(self, run: [Entry]) -> Bool {
  if not run.all(entry => @offers(entry)) { return false }
  match @kind {
    :image(y_name) => match run {
      [] => true
      [x] => x.name == @name
      [x, y] => x.name == @name and y.name == y_name
      else => false
    }
    :menu(menu) if menu.is_multiple => follows_options(run, menu.options)
    :upload(true) => run.size <= 1 or run.all(entry => entry.value != :no_file)
    else => run.size <= 1
  }
}

pub proof fn can_begin_shorter(control: Control, entries: [Entry], fewer: Int, count: Int) {
  require 0 <= fewer <= count <= entries.size, control.can_begin(entries[..count])
  claim control.can_begin(entries[..fewer])

  if control.kind is :menu(menu) { matches_shorter(entries, menu.options, fewer, count) }
}

proof fn matches_shorter(entries: [Entry], options: [Text], fewer: Int, count: Int) {
  require 0 <= fewer <= count <= entries.size
  claim matched_in(entries[..fewer], options) == min(fewer, matched_in(entries[..count], options))

  if not options.is_empty() {
    matches_shorter(entries, options[..options.size - 1], fewer, count)
  }
}

// How many of the run's first values can be found among the options, in order.
spec fn matched_in(run: [Entry], options: [Text]) -> Int {
  claim 0 <= result <= min(run.size, options.size)

  option = options.last() else return 0
  matched = matched_in(run, options[..options.size - 1])
  matched + Int(run.get(matched) is some(entry) and could_be(entry.value, option))
}

// Whether the values are some of the options, in the options' order.
fn follows_options(run: [Entry], options: [Text]) -> Bool {
  claim result == (matched_in(run, options) == run.size)

  var matched = 0
  for option in options {
    if run.get(matched) is some(entry) and could_be(entry.value, option) { matched += 1 }
  }

  matched == run.size
}

fn could_be(value: Value, option: Str) -> Bool {
  value is :cut or (value is :text(text) and text == option)
}
