// A hash table of positions by fingerprint. Several can share a fingerprint, so a lookup has its
// caller confirm each candidate. Entries are numbered from 0, and only the newest can be removed.

const initial_buckets = 256

// An entry's number plus one, or 0 at the end of a chain.
type Link = u32

type Entry<T: Owned> { fingerprint: u64, next: Link, value: T }

// Each bucket is a chain of entries, newest first. The number of buckets is a power of two.
pub type FingerprintTable<T: Owned> { buckets: List<Link>, entries: List<Entry<T>> }
  where buckets.size > 0

pub fn FingerprintTable.new() -> FingerprintTable<T> {
  FingerprintTable { buckets: List.filled(initial_buckets, Link(0)), entries: [] }
}

pub fn FingerprintTable.size(self) -> Size { @entries.size }

pub fn FingerprintTable.at(self, number: Size) -> edit T { @entries[number].value }

// Returns the number of the entry that has the fingerprint and is confirmed.
pub inline fn FingerprintTable.find(self, fingerprint: u64, confirm: fn(T) -> Bool) -> Size? {
  var link = @buckets[@bucket_of(fingerprint)]
  while link > 0 {
    entry = @entries[link - 1]
    if entry.fingerprint == fingerprint and confirm(entry.value) { return Size(link - 1) }
    link = entry.next
  }

  none
}

// Adds an entry, and returns its number.
pub inline fn FingerprintTable.push(edit self, fingerprint: u64, take value: T) -> Size {
  if @entries.size >= @buckets.size / 2 { @grow() }
  number = @entries.size
  @entries.push(Entry { fingerprint, next: 0, value })
  @link(number)
  number
}

pub inline fn FingerprintTable.remove_newest(edit self) {
  entry = @entries.pop() else panic("the table has an entry to remove")
  @buckets[@bucket_of(entry.fingerprint)] = entry.next
}

// The entries are linked oldest first, since `remove_newest` expects its entry to head its chain.
fn FingerprintTable.grow(edit self) {
  @buckets = List.filled(2 * @buckets.size, Link(0))
  for number in 0..@entries.size { @link(number) }
}

inline fn FingerprintTable.link(edit self, number: Size) {
  bucket = @bucket_of(@entries[number].fingerprint)
  @entries[number].next = @buckets[bucket]
  @buckets[bucket] = Link(number + 1)
}

fn FingerprintTable.bucket_of(self, fingerprint: u64) -> Size {
  Size(fingerprint & u64(@buckets.size - 1))
}
