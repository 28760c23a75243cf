import random

fn parts_of(parts: Parts, words: [u64]) -> List<Size> {
  var found = List<Size>()
  parts.with_depth(depth => {
    for word in words { found.push(parts.part_of(word, depth)) }
  })

  found
}

test "each word goes to the part whose range has it" (seed: u32, varying: u64, most: u8) {
  var rng = random.new(seed)
  skew = 1 + rng.below(64)
  sample = List.filled_by(1 + rng.below(600), _ => (rng.next() & varying) >> rng.below(skew))
  parts = Parts.new(sample.sorted(), 1 + Int(most))

  words = sample.flat_map(word => [word -% 1, word, word +% 1]) + [0, u64.max_value()]
  for k, part in parts_of(parts, words) {
    (low, high) = parts.range(part)
    expect low <= words[k] <= high
  }
}

test "a cell can have any number of the parts" {
  count = each(2, 3, 5, 17, 65, 257, max_parts)
  sample = List.filled_by(count, i => if i + 1 < count { u64(i) } else { u64.max_value() })
  expect parts_of(Parts.new(sample, count), sample) == List.filled_by(count, i => i)
}

test "a word that most of the sample has gets a part to itself" {
  word = each(0, 7, u64.max_value())
  parts = Parts.new(([word].repeat(30) + [3, 9]).sorted(), 8)
  expect parts.range(parts_of(parts, [word])[0]) == (word, word)
}
