// Says whether a reason is true, as the report words it, by the bodies that the model browser
// sends.
import ./browser { Item }
import ./conflicts { Conflict }
import ./submission { Entry }

pub data Case {
  items: List<Item>,
  sendable: List<List<Entry>>,
  entries: List<Entry> = [],
  is_whole: Bool = true,
}

pub fn Case.bears_out(self, reason: Conflict) -> Bool {
  match reason {
    :never_posts_multipart | :never_posts_urlencoded => false
    :unknown(name) => @count(name) > 0 and not @items.any(item => item.names().has(name))
    :disabled(name) => @count(name) > 0
      and @items.any(item => item.is_disabled and item.names().has(name))
      and @sendable.all(body => count_in(body, name) == 0)
    :two_answers(name) => @count(name) >= 2
      and @enabled().any(item => item.widget is :radio(_, _) and item.names().has(name))
      and not @sendable.any(body => @is_among(name, body))
    :not_offered(entry) => @entries.has(entry) and not @sendable.any(body => body.has(entry))
    :too_many(name, count, most) =>
      count == @count(name) and @sendable.all(body => count_in(body, name) <= most < count)
    :too_few(name, count, least) => @is_whole
      and count == @count(name)
      and @sendable.all(body => count < least <= count_in(body, name))
    :lost(name, line) => @is_whole and @is_lost(name, @items[line - 1])
    :two_buttons(names) => names.size >= 2
      and @button_names().has_all(Set.of(names))
      and names.all(name => names.count(other => other == name) <= @count(name))
      and not @sendable.any(body => names.all(name => @is_among(name, body)))
    :no_button(names) => @is_whole
      and Set.of(names) == @button_names()
      and @sendable.all(body => body.any(entry => names.has(entry.name)))
      and (names.all(name => @count(name) == 0) or names.any(name => @stops_before(name)))
    :out_of_order(entry, after) => {
      at = @sendable.map(body => shared_start(body, @entries)).max() else 0
      @entries.get(at) == entry and @entries.get(at - 1) == after
    }
  }
}

fn Case.is_lost(self, name: Str, item: Item) -> Bool {
  if item.is_disabled or item.widget is :box(_) | :button(_) or not item.names().has(name) {
    return false
  }

  // A coordinate is always sent if the other one is.
  if item.widget is :image {
    return @count(name) == 0 and item.names().any(other => @count(other) > 0)
  }

  @sendable.all(body => count_in(body, name) > 0)
    and (@stops_before(name)
      or @sendable.all(body => body.any(entry => entry.name == name and not @entries.has(entry))))
}

// Whether the entries are the start of a body that goes on to send this name.
fn Case.stops_before(self, name: Str) -> Bool {
  size = @entries.size
  @sendable.any(body => shared_start(body, @entries) == size and count_in(body[size..], name) > 0)
}

// Whether the body has all the entries of this name, in any order.
fn Case.is_among(self, name: Str, body: [Entry]) -> Bool {
  @entries.all(entry => {
    entry.name != name
      or @entries.count(other => other == entry) <= body.count(other => other == entry)
  })
}

fn Case.enabled(self) -> List<Item> { @items.filter(item => not item.is_disabled) }

fn Case.button_names(self) -> Set<Text> {
  Set.of(@enabled().filter(item => item.widget is :button(_) | :image).map(item => item.names()[0]))
}

fn Case.count(self, name: Str) -> Int { count_in(@entries, name) }

fn count_in(body: [Entry], name: Str) -> Int { body.count(entry => entry.name == name) }

fn shared_start(a: [Entry], b: [Entry]) -> Int {
  var size = 0
  while size < min(a.size, b.size) and a[size] == b[size] { size += 1 }
  size
}
