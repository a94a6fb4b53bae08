// Folds a sequence of runs into loops, wherever a stretch of it repeats.
//
// A stretch may be of any length. Its two copies end with the same node, which says where to look
// for the first, and hashes rule out a wrong place without reading the terms there.

import big { Nat }
import ./forms { Term, add_repeated }
import ./naturals { nat }
import ./rules { is_merged }

// How many places are tried for each term. A stretch that repeats is found if some node ends no
// more of its terms than this.
const places_to_try = 16

const hash_base: u64 = 0x9E37_79B9_7F4A_7C15

pub type Folder {
  terms: List<Term>,
  marks: List<Mark>,
  // For each node, the position of the last term that ends with it.
  latest: List<Size?>,
  // The powers of `hash_base`, up to at least the number of terms.
  powers: List<u64>,
}
  claim is_merged(@terms)

// What's kept for each term.
type Mark {
  last_node: Size,
  // The position of the nearest term before it that ends with the same node.
  previous: Size?,
  // The hash of the terms inside it, if it's a loop.
  inner_hash: u64,
  // The hash of all the terms so far, with this one.
  running_hash: u64,
}

pub fn Folder.new(node_count: Size) -> Folder {
  Folder { terms: [], marks: [], latest: List.filled(node_count, none), powers: [1] }
}

// Adds at least one run of a node, and folds whatever that makes the terms repeat.
pub fn Folder.add(edit self, node: Size, take count: Nat) {
  @push(count, [:run(node)], node)
  while @fold_end() {}
}

// Returns the terms of each group, whose runs have to have been added together.
pub fn Folder.into_groups(take self, groups: [Size]) -> List<List<Term>> {
  claim every form in result { is_merged(form) }

  var forms = List.filled(groups.size, List<Term>())
  for at, term in take @terms { forms[groups[@marks[at].last_node]].push(term) }
  forms
}

// Folds the last terms into the same ones just before them, and returns whether there were any.
fn Folder.fold_end(edit self) -> Bool {
  end = @terms.size
  node = @marks[end - 1].last_node
  var start = end
  for _ in 0..places_to_try {
    before = @marks[start - 1].previous else break
    start = before + 1
    (size, hash) = (end - start, @hash_between(start, end))
    if @marks[before].inner_hash == hash
        and @terms[before] is :repeat(earlier)
        and earlier.terms == @terms[start..] {
      count = earlier.count.add(nat(1))
      @push(count, @cut(before, start), node)
      return true
    }

    if size <= start
        and @hash_between(start - size, start) == hash
        and @terms[start - size..start] == @terms[start..] {
      @push(nat(2), @cut(start - size, start), node)
      return true
    }
  }

  false
}

// Adds one term, which is a single run or a loop.
fn Folder.push(edit self, take count: Nat, take terms: List<Term>, last_node: Size) {
  proved require is_merged(terms)

  at = @terms.size
  add_repeated(edit @terms, count, terms)
  (hash, inner_hash) = hashes_of(@terms[at])
  @marks.push(Mark {
    last_node,
    previous: replace(edit @latest[last_node], at),
    inner_hash,
    running_hash: @hash_before(at) *% hash_base +% hash,
  })

  if @powers.size == at + 1 { @powers.push(@powers[at] *% hash_base) }
}

// Removes the terms from `first` on, and returns those from `kept` on.
fn Folder.cut(edit self, first: Size, kept: Size) -> List<Term> {
  claim is_merged(result)

  for mark in reverse @marks[first..] { @latest[mark.last_node] = mark.previous }
  @marks.truncate(first)
  terms = @terms.split_off(kept)
  @terms.truncate(first)
  terms
}

fn Folder.hash_before(self, end: Size) -> u64 {
  if end == 0 { 0 } else { @marks[end - 1].running_hash }
}

fn Folder.hash_between(self, start: Size, end: Size) -> u64 {
  @hash_before(end) -% @hash_before(start) *% @powers[end - start]
}

// Returns the hash of a term, and that of the terms inside it.
fn hashes_of(term: Term) -> (u64, u64) {
  match term {
    :run(node) => (u64(node) + 1, 0)
    :repeat(inner) => {
      var hash = u64(0)
      for part in inner.terms { hash = hash *% hash_base +% hashes_of(part).0 }
      (hash ^ (inner.count.limbs[0] *% hash_base), hash)
    }
  }
}
