// The record of past decisions, which is saved between runs. merge/ has how a run changes it, and
// old_records/ has the allowances for one that an earlier release saved.
part merge/merging

import json { Json }
import ./articles { Article }
import ./entries { Entry }
import ./file_states { FileStates }
import ./hiding { Aliases }
import ./links { Address }
import ./old_records/recovery
import ./old_records/renewal
import ./reposts { Stray }
import ./sightings { outranks }
import ./sites { Site, Sites }

// No article is ever dropped, since one that came back would look new.
pub type Record {
  articles: List<Article> = [],
  ambiguous_addresses: Set<Address> = Set(),
  strays: Set<Stray> = Set(),
  aliases: Aliases = Map(),
  sites: Sites = Sites.new(),
  pub files: FileStates = FileStates.new(),
}

pub Record is Json { is_saved = true }

pub fn Record.new() -> Record { Record {} }

// Cleans the addresses again, in case a release that kept tracking saved them.
pub fn Record.renew_addresses(edit self) {
  renewal.renew_articles(edit @articles, edit @ambiguous_addresses)
  renewal.renew_strays(edit @strays)
  renewal.renew_aliases(edit @aliases)
}

// Takes in each blog's site as its files name it now, before their entries are merged.
pub fn Record.note_sites(edit self, named: Map<Text, Site>) {
  known = @sites.blogs()
  @sites.note(named)
  recovery.recover_pages(edit @sites, known, @articles)
}

// Returns the addresses in `hide` that no article has had, in this run or an earlier one.
pub fn Record.unmatched(self, hide: Set<Address>) -> Set<Address> {
  hiding.unmatched(hide, @articles, @aliases)
}

// A copy that may be a correction, in that file, of the article with that identifier.
pub data Backdated { file: Text, id: Text }

// Returns each article whose own blog's best copy was ignored for its date, once `listed` is
// merged.
pub fn Record.backdated(self, listed: [Entry]) -> List<Backdated> {
  positions = articles.positions(@articles)
  var best_copies = Map<Size, Size>()  // from a position in the record to one in `listed`
  for at, entry in listed {
    position = positions.get(entry.identifier) else panic("each entry was merged")
    if entry.blog != @articles[position].home.blog { continue }
    edit best = best_copies.get_or_insert(position, at)
    if outranks(entry, listed[best]) { best = at }
  }

  best_copies.filter_map((position, best) => {
    if not @articles[position].ignores_as_backdated(listed[best]) { return none }
    Backdated { file: listed[best].file, id: @articles[position].id }
  })
}
