// Decides which of the blogs that carry an article it belongs to.
import ./entries { Entry }

// A blog's grounds for being an article's home. nesting.stet says when a link on its site is none.
pub data Origin { blog: Text, is_on_own_site: Bool, published: Moment? }

// The grounds that the entry gives by itself.
pub fn of(entry: Entry) -> Origin {
  Origin { blog: entry.blog, is_on_own_site: entry.is_on_own_site, published: entry.published }
}

// The same grounds, but for the link on its own site.
pub fn Origin.off_site(self) -> Origin { Origin { ..self, is_on_own_site: false } }

// The lowest rank wins: a blog that links to its own site, and then the one that published first.
pub fn Origin.rank(self) -> (Bool, Bool, Moment) {
  (not @is_on_own_site, @published is none, @published else Moment.epoch())
}
