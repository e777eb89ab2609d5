# Old records
A state folder from any earlier release has to open, and keep its identifiers. A record doesn't say
which release saved it, so each allowance is tried in every run. The code calls each kind of old record
by the words in bold.

| The record is from a release that | So it has | The allowance |
|-|-|-|
| **kept tracking** after a `?` in a fragment | Addresses with that tracking | `renewal.stet` cleans them again as the record is loaded |
| | Identifiers made from those addresses | `former_identifiers.stet` works out an entry's, and `recognition.stet` says when it counts |
| **knew posts by their titles,** if they had no id, address, text or publication date | One identifier for all such posts with one title | `Reader.identifier_by_contents` gives it as the entry's former one, and `recognition.stet` says when it counts |
| **kept no sites** | Nothing on which addresses were on whose site | `recovery.stet` works that out from the articles, and leaves a `Nearness` unknown if it can't find the home page |
| **let reposts revise** articles | Only the text that was shown, which may be a repost's, and other blogs' dates without their texts | `Article.revised_by` may name the repost's blog, and `Article.see` keeps such a date |

Any other field that an old record lacks starts out as its default. The tests are in
../command_tests/old_records.tests, and NOTES.md says what a user would notice.
