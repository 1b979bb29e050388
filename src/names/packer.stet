// Packs names into pages, and hashes them on the way.
import ./hashing {
  Locator, locator_for, hash_of, max_page_size, points_into, shard_count, shard_of,
}
import ./pages { Page, end_mark, holds_names, start_of }

// A page with its locators, which are sorted by shard.
pub type HashedPage {
  pub readonly page: Page,
  internal readonly locators: List<Locator>,
  internal readonly shard_starts: [u32; shard_count + 1],
}
  claim @locators.size == @page.names.size > 0
    and every locator in @locators { points_into(@page.names, locator) }

pub type PageSize = Int where 1 <= it <= max_page_size

// Packs names into pages. The allocator rounds other sizes up, so it fills each to a power of two.
pub type Packer {
  seed: u64,
  page_size: PageSize,
  finished: List<HashedPage> = [],
  bytes: List<u8> = [],

  // The hash of each name in `bytes`, and where it starts.
  listed: List<(u64, Int)> = [],
  unfinished: ProofOnly<List<List<u8>>> = proof_only([]),
}
  claim holds_names(@bytes, @unfinished) and @listed.size == @unfinished.size
  claim every index, (_, start) in @listed {
    start == start_of(index, @unfinished) and 2 * index <= start < max_page_size
  }
  claim 2 * @listed.size <= @bytes.size

pub spec fn names_of(pages: [HashedPage]) -> List<List<u8>> {
  pages.flat_map(hashed => hashed.page.names)
}

// All that it has been given.
pub spec fn Packer.names(self) -> List<List<u8>> { names_of(@finished) + @unfinished }

pub fn Packer.new(seed: u64, page_size: PageSize) -> Packer { Packer { seed, page_size } }

pub simd fn Packer.add_all(edit self, names: [[u8]]) {
  proved require every name in names { name.size > 0 and not name.has(end_mark) }
  claim @names() == (old self).names() + names

  for name in names {
    if @bytes.size + name.size >= @page_size { @end_page() }
    @add(name)
  }
}

inline fn Packer.add(edit self, name: [u8]) {
  proved require name.size > 0 and not name.has(end_mark) and @bytes.size < max_page_size
  claim @names() == (old self).names() + [name]

  proof keeps_starts(@unfinished, name)
  if @bytes.is_empty() { @bytes.reserve_exact(@page_size) }
  @listed.push((hash_of(name, @seed), @bytes.size))
  @bytes.prefetch(@bytes.size + 2048)
  @bytes.extend(name)
  @bytes.push(end_mark)
  @unfinished = proof_only(@unfinished + [name])
}

proof fn keeps_starts(names: [List<u8>], more: [u8]) {
  claim every index in 0..names.size + 1 {
    start_of(index, names + [more]) == start_of(index, names)
  }
}

pub fn Packer.finish(take self) -> List<HashedPage> {
  claim names_of(result) == @names()

  @bytes.shrink_to_fit()
  @end_page()
  @finished
}

fn Packer.end_page(edit self) {
  claim @names() == (old self).names() and @unfinished.size == 0

  if @listed.is_empty() { return }
  var shard_starts = [u32(0); shard_count + 1]
  for (hash, _) in @listed { shard_starts[shard_of(hash)] += 1 }
  for shard in 0..shard_count { shard_starts[shard + 1] += shard_starts[shard] }

  var sorted = List.filled(@listed.size, u64(0)), widths = List.filled(@listed.size, u8(0))
  var end = @bytes.size
  for index, (hash, offset) in reverse @listed {
    invariant end == start_of(index, @unfinished) and widths.size == @listed.size

    shard_starts[shard_of(hash)] -= 1
    sorted[shard_starts[shard_of(hash)]] = locator_for(hash, index, offset)
    widths[index] = u8.of(end - offset) else 0
    end = offset
  }

  page = Page(@bytes.take(), widths, @unfinished)
  @finished.push(HashedPage { page, locators: sorted, shard_starts })
  @listed.clear()
  @unfinished = proof_only([])
}
