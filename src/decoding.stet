// Decodes a saved feed with Go's encoding/xml. decoding.go answers the port.
//
// Go only reports what the file says. Nothing here has been resolved, parsed or compared yet.

// A file that isn't a whole, well-formed feed.
pub data NotAFeed { reason: Text }

// A link as it was written, with the xml:base values that were in force there, outermost first.
pub data Reference { target: Text, bases: List<Text> = [] }

// A title, a summary or a body. `bases` is as in a Reference.
pub data Passage { text: Text = "", is_html: Bool = false, bases: List<Text> = [] }

// An RSS item or an Atom entry. What the file leaves out is empty.
pub data Item {
  id: Text = "",
  links: List<Reference> = [],  // the article's own pages, with the best one for a reader first
  published: Text = "",
  updated: Text = "",
  title: Passage = Passage {},
  summary: Passage = Passage {},
  content: Passage = Passage {},
  authors: List<Text> = [],
  categories: List<Text> = [],
}

pub data Document { home_pages: List<Reference> = [], items: List<Item> = [] }

pub port Decoding {
  decode(file: [u8]) readonly -> Document fails NotAFeed
}
