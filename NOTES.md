# Notes

## Open questions
SPEC.md is a short brief. These are the choices that the owner is most likely to want changed.

- **Two articles that were both published turn out to be one.** "Each one once" and "keeps its
  identifier" can't both hold. They become one, under the identifier of the one recorded first.
- **One file lists two entries with different identifiers and the same address.** They stay apart,
  since hiding a post is worse than repeating one, and that address never merges anything again.
- **Is a share a count or a fraction?** It's a count, `max_per_blog`. The feed stays short when
  only the blogs that have reached it have more to offer.
- **Does a post stay once no file lists it?** No, so that a team can withdraw one. The record
  remembers it, and it has the same identifier if it comes back.
- **Does one damaged file stop the run?** Yes, and the last feed and record stay as they were.

## Rules that must always hold
1. I see each article once, however many blogs carry it and however often it's edited.
2. An article keeps the identifier that it was published with, even after a crash.
3. No post vanishes because another has the same title.
4. An old copy never replaces a newer revision.
5. No blog gets more than its share, and no post is left out while there's room for it.
6. Running again on unchanged files gives the same entries in the same order.
