// The Go side of decoding.stet. stet adds its types and a main function to this package.
package main

import (
	"bytes"
	"encoding/binary"
	"encoding/xml"
	"errors"
	"fmt"
	"html"
	"io"
	"regexp"
	"slices"
	"strings"
	"unicode/utf16"
)

const (
	xmlSpace        = "http://www.w3.org/XML/1998/namespace"
	atomSpace       = "http://www.w3.org/2005/Atom"
	xhtmlSpace      = "http://www.w3.org/1999/xhtml"
	svgSpace        = "http://www.w3.org/2000/svg"
	rdfSpace        = "http://www.w3.org/1999/02/22-rdf-syntax-ns#"
	rss090Space     = "http://my.netscape.com/rdf/simple/0.9/"
	rss1Space       = "http://purl.org/rss/1.0/"
	contentSpace    = "http://purl.org/rss/1.0/modules/content/"
	dublinSpace     = "http://purl.org/dc/elements/1.1/"
	dublinTermSpace = "http://purl.org/dc/terms/"
	feedburnerSpace = "http://rssnamespace.org/feedburner/ext/1.0"

	// A link's relation means the same with this before it (RFC 4287, 4.2.7.2).
	relationPrefix = "http://www.iana.org/assignments/relation/"

	// The same limit as xml.Unmarshal's, which keeps a hostile file from exhausting the stack.
	maxDepth = 10000
)

func Decode(file []byte) (Document, error) {
	root, err := parse(file)
	if err != nil {
		return Document{}, NotAFeed{Reason: strings.ToValidUTF8(err.Error(), "\uFFFD")}
	}

	switch space := root.name.Space; {
	case root.name.Local == "rss" && root.child(space, "channel") != nil:
		channel := root.child(space, "channel")
		return rssDocument(channel, channel.children(space, "item")), nil
	case root.is(rdfSpace, "RDF") && root.child(rss090Space, "channel") != nil:
		return rssDocument(root.child(rss090Space, "channel"), root.children(rss090Space, "item")), nil
	case root.is(rdfSpace, "RDF") && root.child(rss1Space, "channel") != nil:
		return rssDocument(root.child(rss1Space, "channel"), root.children(rss1Space, "item")), nil
	case root.is(atomSpace, "feed"):
		return atomDocument(root), nil
	}
	return Document{}, NotAFeed{Reason: "it's XML, but not an RSS or Atom feed"}
}

// RSS 0.9x, 1.0 and 2.0

func rssDocument(channel *node, items []*node) Document {
	document := Document{HomePages: textLinks(channel.children(channel.name.Space, "link"))}
	for _, item := range items {
		document.Items = append(document.Items, rssItem(item))
	}
	return document
}

func rssItem(item *node) Item {
	space := item.name.Space
	guid := item.child(space, "guid")
	links := slices.Concat(originalLinks(item), textLinks(item.children(space, "link")))
	if len(links) == 0 && isPermalink(guid) {
		links = textLinks([]*node{guid})
	}

	authors := texts(item.children(dublinSpace, "creator"))
	if len(authors) == 0 {
		authors = texts(item.children(space, "author"))
	}

	return Item{
		ID:         firstOf(guid.text(), item.attribute(rdfSpace, "about")),
		Links:      links,
		Published:  firstOf(item.child(space, "pubDate").text(), item.child(dublinSpace, "date").text()),
		Updated:    firstOf(item.child(atomSpace, "updated").text(), item.child(dublinTermSpace, "modified").text()),
		Title:      Passage{Text: item.child(space, "title").text()},
		Summary:    htmlPassage(item.child(space, "description")),
		Content:    htmlPassage(item.child(contentSpace, "encoded")),
		Authors:    authors,
		Categories: texts(item.children(space, "category")),
	}
}

// A guid is a link unless it says otherwise, but many feeds forget to say so of a plain number.
func isPermalink(guid *node) bool {
	return !strings.EqualFold(guid.attribute("", "isPermaLink"), "false") &&
		(strings.Contains(guid.text(), "://") || strings.HasPrefix(guid.text(), "/"))
}

// Atom 1.0

func atomDocument(feed *node) Document {
	document := Document{HomePages: atomLinks(feed, "alternate")}
	feedAuthors := atomAuthors(feed)
	for _, entry := range feed.children(atomSpace, "entry") {
		document.Items = append(document.Items, atomItem(entry, feedAuthors))
	}
	return document
}

func atomItem(entry *node, feedAuthors []string) Item {
	authors := atomAuthors(entry)
	if len(authors) == 0 {
		authors = atomAuthors(entry.child(atomSpace, "source"))
	}
	if len(authors) == 0 {
		authors = feedAuthors
	}

	var categories []string
	for _, category := range entry.children(atomSpace, "category") {
		if term := category.attribute("", "term"); term != "" {
			categories = append(categories, term)
		}
	}

	return Item{
		ID:         entry.child(atomSpace, "id").text(),
		Links:      slices.Concat(originalLinks(entry), entryLinks(entry)),
		Published:  entry.child(atomSpace, "published").text(),
		Updated:    entry.child(atomSpace, "updated").text(),
		Title:      atomPassage(entry.child(atomSpace, "title")),
		Summary:    atomPassage(entry.child(atomSpace, "summary")),
		Content:    atomPassage(entry.child(atomSpace, "content")),
		Authors:    authors,
		Categories: categories,
	}
}

func atomAuthors(element *node) []string {
	var names []*node
	for _, author := range element.children(atomSpace, "author") {
		names = append(names, author.child(atomSpace, "name"))
	}
	return texts(names)
}

// atomLinks returns the first link to a page that has this relation. The others are usually
// translations, which a feed may also list as entries of their own.
func atomLinks(element *node, relation string) []Reference {
	return firstLink(element, relation, "html")
}

// An entry that has no page may be about a paper or a video.
func entryLinks(entry *node) []Reference {
	if page := atomLinks(entry, "alternate"); page != nil {
		return page
	}
	return firstLink(entry, "alternate", "")
}

// firstLink returns the first link that has this relation, and `kind` in its media type.
func firstLink(element *node, relation, kind string) []Reference {
	for _, link := range element.children(atomSpace, "link") {
		target := link.attribute("", "href")
		stated := strings.TrimPrefix(firstOf(link.attribute("", "rel"), "alternate"), relationPrefix)
		if target != "" && stated == relation && strings.Contains(mediaType(link, "text/html"), kind) {
			return []Reference{{Target: target, Bases: link.bases()}}
		}
	}
	return nil
}

// mediaType returns the element's type in lowercase, without its parameters.
func mediaType(element *node, fallback string) string {
	kind, _, _ := strings.Cut(firstOf(element.attribute("", "type"), fallback), ";")
	return strings.ToLower(strings.TrimSpace(kind))
}

func atomPassage(element *node) Passage {
	switch kind := mediaType(element, "text"); {
	case kind == "html" || kind == "text/html":
		return htmlPassage(element)
	case kind == "xhtml" || kind == "application/xhtml+xml":
		// The div around XHTML isn't part of it (RFC 4287, 3.1.1.3).
		if div := element.child(xhtmlSpace, "div"); div != nil {
			element = div
		}
		return Passage{Text: element.markup(), IsHTML: true, Bases: element.bases()}
	case kind == "text" || strings.HasPrefix(kind, "text/"):
		return Passage{Text: element.text()}
	}
	return Passage{} // It's an embedded file, such as a picture.
}

// What both formats use

// originalLinks returns the links by which a copy names the page that it's a copy of.
func originalLinks(item *node) []Reference {
	return slices.Concat(atomLinks(item, "canonical"), textLinks(item.children(feedburnerSpace, "origLink")))
}

func textLinks(elements []*node) (links []Reference) {
	for _, element := range elements {
		if target := element.text(); target != "" {
			links = append(links, Reference{Target: target, Bases: element.bases()})
		}
	}
	return links
}

// HTML should be escaped in a feed, but some feeds write it as elements.
func htmlPassage(element *node) Passage {
	if element == nil {
		return Passage{}
	}
	text := element.text()
	if slices.ContainsFunc(element.contents, (*node).isElement) {
		text = element.markup()
	}
	return Passage{Text: text, IsHTML: true, Bases: element.bases()}
}

func texts(elements []*node) (all []string) {
	for _, element := range elements {
		if text := element.text(); text != "" {
			all = append(all, text)
		}
	}
	return all
}

func firstOf(preferred, fallback string) string {
	if preferred != "" {
		return preferred
	}
	return fallback
}

// The document as a tree

// A node is an element, or a run of characters if it has no name. Struct tags aren't used, since a
// tag such as `xml:"title"` would match media:title too. A nil node reads as an empty element.
type node struct {
	name       xml.Name
	attributes []xml.Attr
	characters string
	parent     *node
	contents   []*node
}

// parse is strict, so that a download that was cut short isn't taken for a shorter feed.
func parse(file []byte) (*node, error) {
	decoder, err := newDecoder(file)
	if err != nil {
		return nil, err
	}
	decoder.Entity = xml.HTMLEntity

	top := &node{}
	open, depth := top, 0
	for {
		token, err := decoder.Token()
		if err == io.EOF {
			break
		} else if err != nil {
			return nil, err
		}

		switch token := token.(type) {
		case xml.ProcInst:
			if token.Target == "xml" {
				decoder.CharsetReader = keepEncoding
			}
		case xml.StartElement:
			decoder.CharsetReader = keepEncoding
			if depth++; depth > maxDepth {
				return nil, fmt.Errorf("its elements are nested more than %d deep", maxDepth)
			}
			element := &node{name: token.Name, attributes: token.Attr, parent: open}
			open.contents = append(open.contents, element)
			open = element
		case xml.EndElement:
			open, depth = open.parent, depth-1
		case xml.CharData:
			if open != top {
				open.contents = append(open.contents, &node{characters: string(token)})
			}
		}
	}

	if len(top.contents) != 1 {
		return nil, errors.New("it isn't one XML document")
	}
	return top.contents[0], nil
}

func (n *node) isElement() bool { return n.name.Local != "" }

func (n *node) is(space, name string) bool { return n.name == xml.Name{Space: space, Local: name} }

func (n *node) children(space, name string) (found []*node) {
	if n == nil {
		return nil
	}
	for _, child := range n.contents {
		if child.is(space, name) {
			found = append(found, child)
		}
	}
	return found
}

func (n *node) child(space, name string) *node {
	if found := n.children(space, name); len(found) > 0 {
		return found[0]
	}
	return nil
}

func (n *node) attribute(space, name string) string {
	if n == nil {
		return ""
	}
	for _, attribute := range n.attributes {
		if attribute.Name == (xml.Name{Space: space, Local: name}) {
			return strings.TrimSpace(attribute.Value)
		}
	}
	return ""
}

// bases returns the xml:base values of the element and those around it, outermost first.
func (n *node) bases() (bases []string) {
	for ; n != nil; n = n.parent {
		if base := n.attribute(xmlSpace, "base"); base != "" {
			bases = append(bases, base)
		}
	}
	slices.Reverse(bases)
	return bases
}

// text returns all the characters in the element, trimmed.
func (n *node) text() string {
	if n == nil {
		return ""
	}
	var out strings.Builder
	n.writeText(&out)
	return strings.TrimSpace(out.String())
}

func (n *node) writeText(out *strings.Builder) {
	out.WriteString(n.characters)
	for _, child := range n.contents {
		child.writeText(out)
	}
}

// markup returns what's in the element as HTML, trimmed.
func (n *node) markup() string {
	var out strings.Builder
	n.writeMarkup(&out)
	return strings.TrimSpace(out.String())
}

var voidElements = strings.Fields("area base br col embed hr img input link meta source track wbr")

func (n *node) writeMarkup(out *strings.Builder) {
	for _, child := range n.contents {
		if !child.isElement() {
			out.WriteString(html.EscapeString(child.characters))
			continue
		}

		out.WriteString("<" + child.name.Local)
		for _, attribute := range child.attributes {
			name := attribute.Name.Local
			if name == "xmlns" || attribute.Name.Space == "xmlns" {
				continue
			} else if attribute.Name.Space == xmlSpace {
				name = "xml:" + name
			}
			fmt.Fprintf(out, ` %s="%s"`, name, html.EscapeString(attribute.Value))
		}
		out.WriteString(">")

		if child.isRawText() {
			child.writeText(out)
		} else {
			child.writeMarkup(out)
		}
		if !slices.Contains(voidElements, child.name.Local) {
			out.WriteString("</" + child.name.Local + ">")
		}
	}
}

// HTML doesn't decode what's in a style sheet or a script, except in SVG. Text that could end the
// element, or keep it from ending, is escaped all the same.
func (n *node) isRawText() bool {
	return (n.name.Local == "style" || n.name.Local == "script") && n.name.Space != svgSpace &&
		!slices.ContainsFunc(n.contents, (*node).isElement) &&
		!strings.Contains(n.text(), "</") && !strings.Contains(n.text(), "<!--")
}

// Character encodings, since encoding/xml itself only reads UTF-8

// newDecoder goes by the file's byte order mark if it has one, and otherwise by its declaration.
// In UTF-16 with no mark, the declaration's own first bytes tell the order (XML 1.0, appendix F).
func newDecoder(file []byte) (*xml.Decoder, error) {
	var err error
	isDecoded := true
	switch {
	case bytes.HasPrefix(file, []byte("\xef\xbb\xbf")):
		file = file[3:]
	case bytes.HasPrefix(file, []byte("\xff\xfe")):
		file, err = fromUTF16(file[2:], binary.LittleEndian)
	case bytes.HasPrefix(file, []byte("\xfe\xff")):
		file, err = fromUTF16(file[2:], binary.BigEndian)
	case bytes.HasPrefix(file, []byte("<\x00?\x00")):
		file, err = fromUTF16(file, binary.LittleEndian)
	case bytes.HasPrefix(file, []byte("\x00<\x00?")):
		file, err = fromUTF16(file, binary.BigEndian)
	case isWindows1252(declaredEncoding(file)):
		file = []byte(fromWindows1252(file))
	default:
		isDecoded = false
	}

	decoder := xml.NewDecoder(bytes.NewReader(file))
	decoder.CharsetReader = func(label string, rest io.Reader) (io.Reader, error) {
		if isDecoded || strings.EqualFold(label, "utf8") {
			return rest, nil
		} else if !isWindows1252(label) {
			return nil, errors.New("only UTF-8, UTF-16, Latin-1 and Windows-1252 can be read")
		}
		encoded, err := io.ReadAll(rest)
		return strings.NewReader(fromWindows1252(encoded)), err
	}
	return decoder, err
}

var declaration = regexp.MustCompile(`^\s*<\?xml\s[^>]*?\bencoding\s*=\s*["']([^"'>]*)`)

// encoding/xml misses an encoding that has spaces around its "=".
func declaredEncoding(file []byte) string {
	if found := declaration.FindSubmatch(file); found != nil {
		return string(found[1])
	}
	return ""
}

// encoding/xml acts on every declaration that it meets, but only one at the start is the file's own.
func keepEncoding(_ string, rest io.Reader) (io.Reader, error) { return rest, nil }

func fromUTF16(encoded []byte, order binary.ByteOrder) ([]byte, error) {
	units := make([]uint16, len(encoded)/2)
	for i := range units {
		units[i] = order.Uint16(encoded[2*i:])
	}
	characters := utf16.Decode(units)
	if len(encoded)%2 != 0 || !slices.Equal(utf16.Encode(characters), units) {
		return nil, errors.New("it isn't valid UTF-16")
	}
	return []byte(string(characters)), nil
}

// As in a browser, Latin-1 and ASCII are read as Windows-1252, which is what they usually mean.
func isWindows1252(label string) bool {
	name := strings.NewReplacer("-", "", "_", "").Replace(strings.ToLower(label))
	return slices.Contains(windows1252Names, name)
}

var windows1252Names = strings.Fields(`windows1252 cp1252 xcp1252 usascii ascii
	iso88591 iso88591:1987 isoir100 latin1 l1 ibm819 cp819 csisolatin1`)

// The bytes 0x80 to 0x9f. Every other byte is the character with its number.
var windows1252Extras = []rune("\u20ac\u0081\u201a\u0192\u201e\u2026\u2020\u2021\u02c6\u2030\u0160\u2039\u0152\u008d\u017d\u008f" +
	"\u0090\u2018\u2019\u201c\u201d\u2022\u2013\u2014\u02dc\u2122\u0161\u203a\u0153\u009d\u017e\u0178")

func fromWindows1252(encoded []byte) string {
	var out strings.Builder
	for _, b := range encoded {
		if 0x80 <= b && b <= 0x9f {
			out.WriteRune(windows1252Extras[b-0x80])
		} else {
			out.WriteRune(rune(b))
		}
	}
	return out.String()
}
