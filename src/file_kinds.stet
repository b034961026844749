// The kinds of file that an upload's `accept` attribute asks for.
import unicode

// Each is in lower case.
pub type FileKind =
  | extension(Text)  // with its dot
  | media_type(family: Text, subtype: Text)

// Leaves out the items of any other shape.
pub fn parse(accept: Str) -> List<FileKind> {
  accept.split(',').filter_map(item => kind_of(unicode.lower(item.trim())))
}

// An item with one of these, such as ".jpg;.png" or ".*", wasn't meant as one extension.
const not_in_extensions = ascii_set(" \t\r\n;|/*")

fn kind_of(item: Str) -> FileKind? {
  if item.strip_prefix(".") is some(rest) {
    if rest.is_empty() or rest.find_in(not_in_extensions) is not none { return none }
    return :extension(item)
  }

  (family, some(subtype)) = item.cut('/') else return none
  is_type = item == "*/*" or (is_token(family) and (subtype == "*" or is_token(subtype)))
  if is_type { :media_type(family, subtype) } else { none }
}

fn is_token(text: Str) -> Bool {
  not text.is_empty()
    and text.bytes.all(c => c.is_letter() or c.is_digit() or "!#$%&'+-.^_`|~".bytes.has(c))
}

// `media_type` is in lower case and has no parameters. It's empty if the part gave none.
pub fn FileKind.matches(self, name: Str, media_type: Str) -> Bool {
  // Nobody is blamed for a type that we can't tell.
  claim if self is :media_type(_, _) and media_type is "" | "application/octet-stream" { result }

  match self {
    :extension(extension) => unicode.lower(name).ends_with(extension)
    :media_type(_, _) if media_type is "" | "application/octet-stream" => true
    :media_type("*", _) => true
    :media_type(family, "*") => media_type.starts_with("{family}/")
    :media_type(family, subtype) => media_type == "{family}/{subtype}"
  }
}
