// Lists the form's fields by name, with a minus sign before each that's disabled.
fn names_in(page: Str, id: Str? = none) -> Text {
  find_form(page, id).fields
    .map(field => "{if field.is_disabled { "-" } else { "" }}{field.element.attribute("name")}")
    .join(" ")
}

test "a disabled fieldset disables all but its first legend" {
  page = """
    <form>
      <fieldset disabled="disabled">
        <div><legend><input name="nested_legend"/></legend></div>
        <legend><label><input name="first_legend"/></label></legend>
        <legend><input name="second_legend"/></legend>
        <fieldset><legend><input name="inner_legend"/></legend><select name="inner"/></fieldset>
      </fieldset>
      <fieldset><textarea name="free"/><button name="off" disabled="false"/></fieldset>
      <datalist><select name="fallback"/></datalist>
    </form>
    """
  expect names_in(page)
    == "-nested_legend first_legend -second_legend -inner_legend -inner free -off -fallback"
}

test "a form attribute moves a field, and a template hides one" {
  page = """
    <body>
      <input name="before" form="quote"/><input name="stray"/>
      <form id="quote">
        <input name="inside"/><input name="lent" form="search"/><input name="lost" form="none"/>
        <template><input name="hidden"/></template>
      </form>
      <form id="search"><input name="after" form="quote"/></form>
    </body>
    """
  expect names_in(page, "quote") == "before inside after"
  expect names_in(page, "search") == "lent"
}

test "choosing among a page's forms" {
  search = `<form><input name="search"/></form>`
  quote = `<form method="POST" enctype="multipart/form-data"><input name="quote"/></form>`
  expect names_in("<p>{search}{quote}</p>") == "quote"
  expect names_in("<p>{each(search + search, quote + quote)}</p>") fails Error.several_forms
  expect names_in("<p/>") fails Error.no_form
  expect names_in(quote, "other") fails Error.no_such_id("other")
}

test "a form that's sent in another encoding is refused" {
  expect names_in(`<form accept-charset="ISO-8859-1"/>`) fails Error.not_utf8
  expect names_in(`<form accept-charset="UTF-8"/>`) == ""
}

test "so is a page whose meta element declares one" {
  meta = `<meta http-equiv="Content-Type" content="text/html; charset=iso-8859-1"/>`
  expect names_in("<html><head>{meta}</head><form/></html>") fails Error.not_utf8
}

test "XHTML 1.0 lets commas separate a form's encodings, and has UNKNOWN for the page's" {
  expect names_in("<form accept-charset='{each("UTF-8,ISO-8859-1", "UNKNOWN")}'/>") == ""
}

table Charset | label: Str     | is_utf8: Bool {
  upper       | "UTF-8"        | true
  short       | "utf8"         | true
  latin       | "ISO-8859-1"   | false
  windows     | "windows-1252" | false
}

test "a form is read just if its own first encoding, or else its page's, is UTF-8" (
  declared: Charset?,
  accepted: List<Charset>,
) {
  meta = if declared is some(charset) {
    each(
      "<meta charset='{charset.label}'/>",
      "<meta http-equiv='content-type' content='text/html;charset={charset.label}'/>",
      "<meta http-equiv='Content-Type' content='text/html; CHARSET = \"{charset.label}\"; a=b'/>",
    )
  } else {
    each("", "<meta name='description' content='charset=latin1'/>")
  }

  labels = accepted.map(charset => charset.label).join(each(" ", ",", " , "))
  page = "<html><head>{meta}</head><form accept-charset='{labels}'/></html>"
  if accepted.first()?.is_utf8 else declared?.is_utf8 else true {
    expect names_in(page) == ""
  } else {
    expect names_in(page) fails Error.not_utf8
  }
}

test "an option is disabled by itself or by its group" {
  page = """
    <form><select>
      <option/><option disabled=""/>
      <optgroup disabled=""><option/></optgroup><optgroup><option/></optgroup>
    </select></form>
    """
  expect find_form(page, none).fields[0].choices.map(choice => choice.is_disabled)
    == [false, true, true, false]
}
