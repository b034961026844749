// Helpers that write forms for the tests.
import ./form { Form }
import ./markup
import ./page
import ./report { Version }

pub fn page_with(fields: Str) -> Text {
  `<form method="post" enctype="multipart/form-data">` + fields + "</form>"
}

pub fn form_with(fields: Str, varying: [Text] = []) -> Form {
  markup.form_of(page.find_form(page_with(fields), none), varying)
}

pub const radios =
  "<input type='radio' name='r' value='1'/><input type='radio' name='r' value='2'/>"

pub const cover =
  "<input name='cover' type='radio' value='basic'/><input name='cover' type='radio' value='full'/>"

pub fn versions_with(forms: [Str]) -> List<Version> {
  forms.map(fields => Version { label: "v", form: form_with(fields) })
}
