// The Go side of xhtml.stet. stet adds its types and a main function to this package.
package main

import (
	"bytes"
	"encoding/xml"
	"errors"
	"io"
	"strings"
)

const (
	xhtmlNamespace = "http://www.w3.org/1999/xhtml"
	svgNamespace   = "http://www.w3.org/2000/svg"
)

func ReadElements(page []byte) ([]Element, error) {
	decoder := newDecoder(page)
	var elements []Element
	var open []Int // the positions of the elements whose end tags are still to come
	var text []byte
	var textStarts []int // where each open element's text begins
	for {
		line, _ := decoder.InputPos()
		start := decoder.InputOffset()
		token, err := decoder.Token()
		if err == io.EOF {
			return elements, nil
		}
		if err != nil {
			return nil, errors.New(strings.ToValidUTF8(err.Error(), "\uFFFD"))
		}

		switch token := token.(type) {
		case xml.StartElement:
			attributes, err := attributesOf(token, page[start:decoder.InputOffset()])
			if err != nil {
				return nil, &xml.SyntaxError{Msg: err.Error(), Line: line}
			}
			element := Element{Attributes: attributes, Line: line}
			if token.Name.Space == xhtmlNamespace || token.Name.Space == "" {
				element.Tag = token.Name.Local
			}
			if len(open) > 0 {
				parent := open[len(open)-1]
				element.Parent = &parent
			}
			open, textStarts = append(open, len(elements)), append(textStarts, len(text))
			elements = append(elements, element)
		case xml.CharData:
			text = append(text, token...)
		case xml.EndElement:
			last := len(open) - 1
			element := &elements[open[last]]
			element.End = len(elements)
			if element.Tag == "option" || element.Tag == "textarea" {
				element.Text = string(text[textStarts[last]:])
			}
			if last > 0 && !addsText(*element, token.Name, elements[open[last-1]]) {
				text = text[:textStarts[last]]
			}
			open, textStarts = open[:last], textStarts[:last]
		}
	}
}

// addsText reports whether a browser counts the child's text as part of its parent's.
func addsText(child Element, name xml.Name, parent Element) bool {
	isScript := child.Tag == "script" || name == xml.Name{Space: svgNamespace, Local: "script"}
	return !isScript && child.Tag != "template" && parent.Tag != "textarea"
}

func newDecoder(page []byte) *xml.Decoder {
	decoder := xml.NewDecoder(bytes.NewReader(page))
	decoder.Entity = xml.HTMLEntity
	decoder.CharsetReader = func(string, io.Reader) (io.Reader, error) {
		return nil, errors.New("only UTF-8 is supported")
	}
	return decoder
}

var spaces = strings.NewReplacer("\r\n", " ", "\r", " ", "\n", " ", "\t", " ")

// XML turns a tab or a line break in an attribute into a space, unless it's written as a reference
// such as &#10;. A browser does that and encoding/xml doesn't, so such a tag is read a second time.
func attributesOf(tag xml.StartElement, source []byte) (map[string]string, error) {
	if bytes.ContainsAny(source, "\t\r\n") {
		token, err := newDecoder([]byte(spaces.Replace(string(source)))).RawToken()
		if err != nil {
			return nil, err
		}
		tag = token.(xml.StartElement)
	}

	attributes := map[string]string{}
	seen := map[xml.Name]bool{}
	for _, attribute := range tag.Attr {
		// XML forbids this, but encoding/xml doesn't check.
		if seen[attribute.Name] {
			return nil, errors.New("attribute " + attribute.Name.Local + " is repeated")
		}
		seen[attribute.Name] = true
		if attribute.Name.Space == "" {
			attributes[attribute.Name.Local] = attribute.Value
		}
	}
	return attributes, nil
}
