import random
import ./exports
import ./samples { england, scotland, wales }

const plain_flag = "\u{1f3f4}"

// What may be written in a name, and what a person sees of it.
const parts: List<(Text, Text)> = [
  ("a", "a"),
  ("🇩🇪", "🇩🇪"),
  (england, england),
  (scotland, scotland),
  (wales, wales),
  (plain_flag, plain_flag),
  (england.trim_suffix("\u{e007f}"), plain_flag),
  (england.replace("\u{e0065}", "\u{e0061}"), plain_flag),
  ("{wales}\u{e0067}\u{e007f}", wales),
  (scotland.replace(plain_flag, "b"), "b"),
]

test "a name keeps all that can be seen of it, and no more" (seed: u64) {
  var rng = random.new(seed), written = "x", seen = "x"
  for _ in 0..rng.below(6) {
    (part, look) = parts[rng.below(parts.size)]
    gap = ["", "-"][rng.below(2)]
    written = part + exports.with_invisibles(gap, edit rng) + written
    seen = look + gap + seen
  }

  expect [platform(written), campaign(written), reference(written)].all(name => name == seen)
}
