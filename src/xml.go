// The Go side of xml.stet. Its types and a main function are generated.
package main

import (
	"bytes"
	"encoding/xml"
	"errors"
	"fmt"
	"io"
	"strings"
)

const whiteSpace = " \t\r\n"

// Parse works from tokens because xml.Unmarshal would keep the last of two amounts without a word,
// and ignore whatever follows the root.
func Parse(source []byte, depth uint8) (Element, error) {
	decoder := xml.NewDecoder(bytes.NewReader(bytes.TrimPrefix(source, []byte("\ufeff"))))
	decoder.CharsetReader = readCharset
	var root *Element
	for {
		line, _ := decoder.InputPos()
		token, err := decoder.Token()
		if err == io.EOF {
			break
		} else if err != nil {
			return Element{}, err
		}

		switch token := token.(type) {
		case xml.StartElement:
			if root != nil {
				return Element{}, fmt.Errorf("line %d: a second root element", line)
			}
			element, err := readElement(decoder, token, line, depth)
			if err != nil {
				return Element{}, err
			}
			root = &element
		case xml.CharData:
			if len(bytes.Trim(token, whiteSpace)) > 0 {
				return Element{}, fmt.Errorf("line %d: text outside the root element", line)
			}
		}
	}

	if root == nil {
		return Element{}, errors.New("there's no XML in it")
	}
	return *root, nil
}

// readElement reads up to the end tag that matches start.
func readElement(decoder *xml.Decoder, start xml.StartElement, line int, depth uint8) (Element, error) {
	element := Element{Namespace: start.Name.Space, Name: start.Name.Local, Line: Int(line)}
	seen := map[xml.Name]bool{}
	for _, attribute := range start.Attr {
		if seen[attribute.Name] {
			return Element{}, fmt.Errorf("line %d: %s is given twice", line, attribute.Name.Local)
		}
		seen[attribute.Name] = true
		if attribute.Name.Space == "" {
			value := strings.Trim(attribute.Value, whiteSpace)
			element.Attributes = append(element.Attributes, Attribute{Name: attribute.Name.Local, Value: value})
		}
	}

	var text []byte
	for {
		line, _ := decoder.InputPos()
		token, err := decoder.Token()
		if err != nil {
			return Element{}, err
		}

		switch token := token.(type) {
		case xml.CharData:
			text = append(text, token...)
		case xml.StartElement:
			if depth <= 1 {
				if err := decoder.Skip(); err != nil {
					return Element{}, err
				}
				continue
			}
			child, err := readElement(decoder, token, line, depth-1)
			if err != nil {
				return Element{}, err
			}
			element.Children = append(element.Children, child)
		case xml.EndElement:
			element.Text = string(bytes.Trim(text, whiteSpace))
			return element, nil
		}
	}
}

// readCharset decodes the encodings in which each byte is its own code point.
func readCharset(name string, input io.Reader) (io.Reader, error) {
	if !strings.EqualFold(name, "ISO-8859-1") && !strings.EqualFold(name, "US-ASCII") {
		return nil, errors.New("save it as UTF-8")
	}
	encoded, err := io.ReadAll(input)
	var decoded bytes.Buffer
	for _, code := range encoded {
		decoded.WriteRune(rune(code))
	}
	return &decoded, err
}
