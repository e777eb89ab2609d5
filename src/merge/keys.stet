// What matching is told of each recorded article and each entry.
import ../articles { Article }
import ../entries { Entry }
import ../links { Address }
import ../matching { Keys }
import ../old_records/recognition
import ./terms { member_had_id, member_has_address, member_has_id }

// Returns the keys of each recorded article, and then those of each entry.
pub fn of_members(recorded: [Article], listed: [Entry]) -> List<Keys> {
  claim result.size == recorded.size + listed.size
  claim every member in 0..result.size {
    every id: Text {
      not member_has_id(member, id, recorded, listed) or result[member].identifiers.has(id)
    }
  }

  claim every member in 0..result.size {
    every id in result[member].identifiers { member_had_id(member, id, recorded, listed) }
  }

  claim every member in 0..result.size {
    every address: Address {
      result[member].addresses.has(address) == member_has_address(member, address, recorded, listed)
    }
  }

  positions = articles.positions(recorded)
  recorded.map(article => of_article(article))
    + listed.map(entry => of_entry(entry, recorded, positions))
}

fn of_article(article: Article) -> Keys {
  // Matching is given nothing else, such as a title, in an identifier's place.
  claim every id in result.identifiers { article.is_known_as(id) }

  Keys { identifiers: [article.id] + article.other_ids.keys(), addresses: article.addresses.keys() }
}

fn of_entry(entry: Entry, recorded: [Article], positions: Map<Text, Size>) -> Keys {
  claim every id in result.identifiers {
    id == entry.identifier or id == entry.former_identifier?.id
  }

  claim result.file == entry.file

  var identifiers: List<Text> = [entry.identifier]
  if recognition.former_identifier(entry, recorded, positions) is some(id) { identifiers.push(id) }
  Keys { file: entry.file, identifiers, addresses: entry.addresses }
}
