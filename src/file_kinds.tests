fn accepts(accept: Str, name: Str, media_type: Str) -> Bool {
  parse(accept).any(kind => kind.matches(name, media_type))
}

test "items are extensions or types, and any others are left out" {
  expect parse(" .PDF ,\tImage/*,image/svg+xml")
    == [:extension(".pdf"), :media_type("image", "*"), :media_type("image", "svg+xml")]
  expect parse(",pdf,*.pdf,.,.*,.jpg .png,.jpg;.png,image,image/,/png,*/png,a/b/c,a/b;q=1") == []
}

test "an extension goes by the end of the name alone" {
  expect accepts(".pdf", each("scan.pdf", "SCAN.Pdf", ".pdf"), "text/plain")
  expect accepts(".tar.gz,.É", each("a.tar.gz", "a.é"), "")
  expect not accepts(
    ".pdf",
    each("scan.pdf.exe", "scanpdf"),
    each("application/pdf", "application/octet-stream", ""),
  )
}

test "a type goes by the part's type alone" {
  expect accepts(each("image/png", "IMAGE/*", "*/*"), "a.exe", "image/png")
  expect not accepts("image/png", "a.png", each("image/jpeg", "image/pngx", "text/png"))
  expect not accepts("image/*", "a.png", each("text/plain", "images/png", "image"))
}

test "a file of an unknown type matches any type" {
  expect accepts(each("image/png", "image/*"), "a.exe", each("", "application/octet-stream"))
}
