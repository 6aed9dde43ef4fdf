// Packs a marked-up joint into the end of a link, and unpacks one that someone has sent.
import codec
import json { Json }
import ../samples/samples { Sample }
import ./study { Study }

pub data Shared is Json { sample: Sample, study: Study }

pub const prefix = "marks="

pub fn pack(shared: Shared) -> Text { prefix + codec.base64_url(json.encode(shared)) }

// A link may have been cut short, or written by hand.
pub fn unpack(fragment: Str) -> Shared? {
  bytes = try codec.from_base64_exact(try fragment.strip_prefix(prefix), codec.base64_url_safe)
  shared = try json.try_decode<Shared>(try bytes.utf8())
  if samples.joint(shared.sample).admits(shared.study) { shared } else { none }
}

test "a link brings back just what was packed" (sample: Sample, notes: Text) {
  shared = Shared { sample, study: Study { ..samples.example(sample), notes } }
  expect unpack(pack(shared)) == shared
}

test "a link that's cut short, or has another joint's marks, is refused" {
  link = pack(Shared { sample: :elbow, study: samples.example(:elbow) })
  for cut in 1..20 { expect unpack(link.first_bytes(link.size - cut)) is none }
  expect unpack(pack(Shared { sample: :gripper, study: samples.example(:elbow) })) is none
}
