// The Go side of headers.stet. stet adds its types and a main function to this package.
package main

import (
	"bufio"
	"bytes"
	"errors"
	"mime"
	"net/textproto"
	"slices"
	"strconv"
	"strings"
)

func ReadHead(lines []byte) (Head, error) {
	header, err := textproto.NewReader(bufio.NewReader(bytes.NewReader(lines))).ReadMIMEHeader()
	if err != nil {
		return Head{}, errors.New(strings.ToValidUTF8(err.Error(), "\uFFFD"))
	}

	head := Head{
		IsEncoded: header.Get("Transfer-Encoding") != "" || header.Get("Content-Encoding") != "",
	}
	kind, parameters, err := mime.ParseMediaType(header.Get("Content-Type"))
	if err == nil && kind == "multipart/form-data" && parameters["boundary"] != "" {
		boundary := []byte(parameters["boundary"])
		head.Boundary = &boundary
	}

	if lengths := slices.Compact(header.Values("Content-Length")); len(lengths) > 0 {
		// A Size in Stet has 56 bits.
		length, err := strconv.ParseUint(lengths[0], 10, 56)
		if err != nil || len(lengths) > 1 {
			return Head{}, errors.New("Content-Length isn't one valid size")
		}
		size := Int(length)
		head.ContentLength = &size
	}
	return head, nil
}
