// Packs a club's ratings into the end of a link, after the #, which browsers send to no server.
import codec
import json
import ./reading { Source }

const prefix = "club="

pub fn pack(source: Source) -> Text { prefix + codec.base64_url(json.encode(source)) }

pub fn is_packed(fragment: Str) -> Bool { fragment.starts_with(prefix) }

pub fn unpack(fragment: Str) -> Source? {
  bytes = try codec.from_base64(try fragment.strip_prefix(prefix))
  json.try_decode<Source>(try bytes.utf8())
}

test "a link gives back what was packed" (source: Source) { expect unpack(pack(source)) == source }
