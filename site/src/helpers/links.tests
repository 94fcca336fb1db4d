// Makes drafts' links by hand.
import codec
import crc

// The text of a draft's link that has this JSON in it, under the right checksum.
pub fn signed(body: Str) -> Text {
  var bytes = List<u8>()
  bytes.put_be32(crc.crc32(0, body))
  codec.base64_url(concat([bytes, body]))
}
