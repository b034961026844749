// Splits a multipart body with Go's mime/multipart. multipart.go answers the port.

pub data Part {
  // This is none unless the part has a Content-Disposition of form-data with a name.
  name: List<u8>?,
  // An upload with no file chosen has an empty file name, and a text field has none.
  file_name: List<u8>?,
  // This is empty if the part has no such header.
  content_type: List<u8>,
  // An upload's content is counted in `size`, but isn't kept.
  content: List<u8>,
  size: Size,
  is_whole: Bool,
}

pub data Split {
  // These are the parts that Go could read, in the order that they were sent.
  parts: List<Part>,
  // How many of them came before the first damage, if Go had to skip some.
  gap_at: Size?,
  // This is the first error. Having none doesn't show that the body is whole: Go reports a clean
  // end for one that stops in a header.
  error: Text?,
}

pub port Multipart {
  split_body(body: [u8], boundary: [u8]) readonly -> Split
}
