// Tells whether an article that's recorded under an entry's former identifier is that entry's.
import ../articles { Article }
import ../entries { Entry }

// Returns the entry's former identifier, if it leads to an article that was this very post.
pub fn former_identifier(entry: Entry, recorded: [Article], positions: Map<Text, Size>) -> Text? {
  claim result is none or result == entry.former_identifier?.id

  former = try entry.former_identifier
  article = recorded[try positions.get(former.id)]
  is_same_post = match former.made_from {
    // Other posts may have had that identifier too, so only its text and its date can tell.
    :title => article.was_listed_as(entry)

    // A link names one post, however that's edited. But it says nothing if it's a front page once
    // it's cleaned, or if it's a repost's, and then the entry has no address that counts.
    :tracked_link => not entry.addresses.is_empty() or article.was_listed_as(entry)
  }

  if is_same_post { former.id } else { none }
}
