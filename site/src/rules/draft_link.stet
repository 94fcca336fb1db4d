// A draft as a short text that's safe in an address.
import codec
import crc
import json { Json }
import ./draft { Draft, Name, name_from, names_are_enough }
import ./partition { Border }

// Each name is written once, and `regions` has the place of each town's among them.
data Packed { names: List<Text>, regions: List<Size> }

Packed is Json

// It begins with a checksum, or one changed letter could move a town without anyone's noticing.
pub fn write_link(draft: Draft) -> Text {
  body = json.encode(pack(draft.names))
  var bytes = List<u8>()
  bytes.put_be32(crc.crc32(0, body))
  bytes.extend(body)
  codec.base64_url(bytes)
}

// Returns none if the link is damaged.
pub fn read_link(town_count: Size, borders: [Border], link: Str) -> Draft? {
  require every border in borders { border.a < town_count and border.b < town_count }
  claim if result is some(draft) {
    draft.names.size == town_count and draft.partition.borders == borders
  }

  bytes = try codec.from_base64_exact(link, codec.base64_url_safe)
  checksum = try bytes.be32(0)
  if checksum != crc.crc32(0, bytes[4..]) { return none }
  names = try unpack(try json.try_decode<Packed>(try bytes[4..].utf8()))
  if names.size != town_count { return none }
  Draft(borders, names) catch _ { return none }
}

// A draft comes back from its link with the same towns under the same names.
pub proof fn link_reads_back(draft: Draft) {
  claim if write_link(draft) returns link {
    if read_link(draft.names.size, draft.partition.borders, link) returns found {
      found?.names == draft.names
    }
  }

  names_are_enough(draft)
}

fn pack(names: [Name]) -> Packed {
  claim result.regions.size == names.size
  claim every town, place in result.regions { result.names.get(place) == names[town] }
  claim every name in result.names { Name.of(name) is not none }

  var packed = Packed { names: [], regions: [] }
  for name in names {
    if packed.names.find(name) is some(place) {
      packed.regions.push(Size(place))
    } else {
      packed.regions.push(packed.names.size)
      packed.names.push(name)
    }
  }

  packed
}

// An older link's names may not be tidy, and two that become the same are then one region.
fn unpack(packed: Packed) -> List<Name>? {
  claim if every name in packed.names { Name.of(name) is not none }
      and every place in packed.regions { place < packed.names.size } {
    result is some(found)
      and found.size == packed.regions.size
      and every town, place in packed.regions { packed.names.get(place) == found[town] }
  }

  if packed.regions.any(place => place >= packed.names.size) { return none }
  names = packed.names.map(name => name_from(name)) catch _ { return none }
  packed.regions.map(place => names[place])
}
