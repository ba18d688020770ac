// Why the index finds every shopper, so that none is added twice.
part of shoppers

spec fn is_full(bucket: Bucket) -> Bool {
  every k in 0..16 { bucket[k] != 0 }
}

// The bucket has a slot with this number, and this hash's tag.
spec fn lists(bucket: Bucket, tag_bits: TagBits, hash: u32, number: Int) -> Bool {
  any k in 0..16 {
    bucket[k] != 0
      and bucket[k] >> tag_bits == number
      and ((bucket[k] ^ hash) & ((u32(1) << tag_bits) - 1)) == 0
  }
}

// A search from `first`, which wraps around, passes this bucket before it gets to `end`.
spec fn is_between(first: Int, bucket: Int, end: Int) -> Bool {
  if first <= end { first <= bucket < end } else { first <= bucket or bucket < end }
}

// A search for this hash comes to the number before it comes to a bucket with room.
spec fn Index.finds(self, hash: u32, number: Int) -> Bool {
  opaque
  any at in 0..@buckets.size {
    lists(@buckets[at], @tag_bits, hash, number) and every passed in 0..@buckets.size {
      if is_between((hash * @buckets.size) >> 32, passed, at) { is_full(@buckets[passed]) }
    }
  }
}

spec fn Index.keeps_slots_of(self, before: Index) -> Bool {
  @tag_bits == before.tag_bits
    and @buckets.size == before.buckets.size
    and every at in 0..@buckets.size {
      every k in 0..16 {
        before.buckets[at][k] == 0 or @buckets[at][k] == before.buckets[at][k]
      }
    }
}

proof fn keeps_finding(before: Index, now: Index) {
  require now.keeps_slots_of(before)
  claim every hash: u32 {
    every number: Size {
      if before.finds(hash, number) { now.finds(hash, number) }
    }
  }
}

proof fn slot_holds(number: u32, hash: u32, tag_bits: TagBits) {
  spec tag_mask = (u32(1) << tag_bits) - 1
  spec slot = (number <<% tag_bits) | (hash & tag_mask)
  claim if number <= u32.max_value() >> tag_bits and hash % 2 == 1 {
    slot != 0 and slot >> tag_bits == number and ((slot ^ hash) & tag_mask) == 0
  } by {
    cases tag_bits
  }
}
