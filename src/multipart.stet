// Splits a multipart body with Go's mime/multipart. multipart.go answers the port.

pub data Part {
  // This is none unless the part has a Content-Disposition of form-data with a name.
  name: List<u8>?,
  // An upload with no file chosen has an empty file name, and a text field has none.
  file_name: List<u8>?,
  // This is empty if the part has no such header.
  content_type: List<u8>,
  // An upload's content is counted in `size`, but isn't kept.
  content: List<u8>,
  size: Size,
  is_whole: Bool,
}

// The parts come in the order that they were sent, as far as Go could read. Having no `error`
// doesn't show that the body is complete: Go reports a clean end for one that stops in a header.
pub data Split { parts: List<Part>, error: Text? }

pub port Multipart {
  split_body(body: [u8], boundary: [u8]) readonly -> Split
}
