// The Go side of multipart.stet. stet adds its types and a main function to this package.
package main

import (
	"bytes"
	"io"
	"mime"
	"mime/multipart"
	"strings"
)

func SplitBody(body []byte, boundary []byte) Split {
	parts, err := readParts(body, boundary)
	split := Split{Parts: parts}
	if err != nil {
		message := strings.ToValidUTF8(err.Error(), "\uFFFD")
		split.Error = &message
	}

	// A reader can't go on past damage, so if it missed a part, each gets a reader of its own.
	if pieces := piecesOf(body, boundary); len(parts) < len(pieces) {
		split.Parts, split.GapAt = readPieces(pieces, boundary)
	}
	return split
}

// piecesOf cuts the body at each boundary between the first line and the closing boundary. That
// line is in both of its pieces, since it ends one part and starts the next.
func piecesOf(body []byte, boundary []byte) [][]byte {
	var pieces [][]byte
	opening := []byte("\n--" + string(boundary))
	start, rest := 0, body
	for {
		_, after, found := bytes.Cut(rest, opening)
		if !found || bytes.HasPrefix(after, []byte("--")) {
			return append(pieces, body[start:])
		}
		rest = after

		lineEnd := bytes.TrimPrefix(bytes.TrimLeft(rest, " \t"), []byte("\r"))
		if next, isBoundary := bytes.CutPrefix(lineEnd, []byte("\n")); isBoundary {
			pieces = append(pieces, body[start:len(body)-len(next)])
			start = len(body) - len(rest) - len(opening[1:])
		}
	}
}

// readPieces also returns how many parts came before the first damage.
func readPieces(pieces [][]byte, boundary []byte) (parts []Part, gapAt *Int) {
	for _, piece := range pieces {
		found, err := readParts(piece, boundary)
		parts = append(parts, found...)
		if gapAt == nil && (err != nil || len(found) == 0) {
			count := Int(len(parts))
			gapAt = &count
		}
	}
	return parts, gapAt
}

func readParts(body []byte, boundary []byte) ([]Part, error) {
	var parts []Part
	reader := multipart.NewReader(bytes.NewReader(body), string(boundary))
	for {
		// NextPart would decode quoted-printable, which no browser sends.
		raw, err := reader.NextRawPart()

		// This mustn't be errors.Is, since Go wraps io.EOF when a boundary is missing.
		if err == io.EOF {
			return parts, nil
		}
		if err == nil {
			var part Part
			part, err = readPart(raw)
			parts = append(parts, part)
		}
		if err != nil {
			return parts, err
		}
	}
}

// readPart returns as much of the part as there is, even with an error.
func readPart(raw *multipart.Part) (Part, error) {
	// Go's own FormName and FileName can't tell an empty parameter from a missing one.
	parameters := formDataParameters(raw.Header.Values("Content-Disposition"))
	part := Part{
		Name:        optional(parameters, "name"),
		FileName:    optional(parameters, "filename"),
		ContentType: []byte(raw.Header.Get("Content-Type")),
	}

	var content bytes.Buffer
	var sink io.Writer = &content
	if part.FileName != nil {
		sink = io.Discard
	}
	size, err := io.Copy(sink, raw)
	part.Content, part.Size, part.IsWhole = content.Bytes(), Int(size), err == nil
	return part, err
}

// formDataParameters returns nil unless there's exactly one disposition, which is form-data.
func formDataParameters(dispositions []string) map[string]string {
	if len(dispositions) != 1 {
		return nil
	}

	// A browser sends a backslash as it is, where MIME would take it for an escape.
	kind, parameters, err := mime.ParseMediaType(strings.ReplaceAll(dispositions[0], `\`, `\\`))
	if err != nil {
		kind, parameters, err = mime.ParseMediaType(dispositions[0])
	}
	if err != nil || kind != "form-data" {
		return nil
	}
	return parameters
}

func optional(parameters map[string]string, key string) *[]byte {
	text, found := parameters[key]
	if !found {
		return nil
	}
	value := []byte(text)
	return &value
}
