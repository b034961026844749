// The Go side of multipart.stet. stet adds its types and a main function to this package.
package main

import (
	"bytes"
	"io"
	"mime"
	"mime/multipart"
	"strings"
)

func SplitBody(body []byte, boundary []byte) Split {
	var split Split
	reader := multipart.NewReader(bytes.NewReader(body), string(boundary))
	for {
		// NextPart would decode quoted-printable, which no browser sends.
		raw, err := reader.NextRawPart()

		// This mustn't be errors.Is, since Go wraps io.EOF when a boundary is missing.
		if err == io.EOF {
			return split
		}
		if err == nil {
			var part Part
			part, err = readPart(raw)
			split.Parts = append(split.Parts, part)
		}
		if err != nil {
			message := strings.ToValidUTF8(err.Error(), "\uFFFD")
			split.Error = &message
			return split
		}
	}
}

// readPart returns as much of the part as there is, even with an error.
func readPart(raw *multipart.Part) (Part, error) {
	// Go's own FormName and FileName can't tell an empty parameter from a missing one.
	parameters := formDataParameters(raw.Header.Values("Content-Disposition"))
	part := Part{
		Name:        optional(parameters, "name"),
		FileName:    optional(parameters, "filename"),
		ContentType: []byte(raw.Header.Get("Content-Type")),
	}

	var content bytes.Buffer
	var sink io.Writer = &content
	if part.FileName != nil {
		sink = io.Discard
	}
	size, err := io.Copy(sink, raw)
	part.Content, part.Size, part.IsWhole = content.Bytes(), Int(size), err == nil
	return part, err
}

// formDataParameters returns nil unless there's exactly one disposition, which is form-data.
func formDataParameters(dispositions []string) map[string]string {
	if len(dispositions) != 1 {
		return nil
	}

	// A browser sends a backslash as it is, where MIME would take it for an escape.
	kind, parameters, err := mime.ParseMediaType(strings.ReplaceAll(dispositions[0], `\`, `\\`))
	if err != nil {
		kind, parameters, err = mime.ParseMediaType(dispositions[0])
	}
	if err != nil || kind != "form-data" {
		return nil
	}
	return parameters
}

func optional(parameters map[string]string, key string) *[]byte {
	text, found := parameters[key]
	if !found {
		return nil
	}
	value := []byte(text)
	return &value
}
