// Reads the headers of a saved request with Go's net/textproto and mime. headers.go answers the
// port.
import glue

pub data Head {
  // This is none unless the Content-Type is multipart/form-data with a boundary.
  boundary: List<u8>?,
  content_length: Size?,
  // Whether a Transfer-Encoding or a Content-Encoding says that the body has to be decoded first.
  is_encoded: Bool,
}

pub port Headers {
  // `lines` has no request line, and ends with a blank line.
  read_head(lines: [u8]) readonly -> Head fails glue.LibraryError
}
