// Invents names that fit a dialect's limit and never clash.

import fnv
import unicode
import ./dialect { NameLimit }

const hash_digits = 6
const hash_count = 0x100_0000

// The names in use in one schema. There's one pool for all of them, since in some databases tables,
// indexes and constraints share a namespace. A copy could give out the same name again.
pub unique type Names { pub readonly limit: NameLimit, taken: Set<Text> }

pub fn Names.new(limit: NameLimit, table_names: [Text]) -> Names {
  claim result.limit == limit
  claim every name in table_names { result.has(name) }

  Names { limit, taken: Set.of(table_names.map(name => name_key(name))) }
}

// Some databases ignore case, even in a quoted name, so names with the same key are the same name.
pub fn name_key(name: Str) -> Text { unicode.fold_simple(name) }

pub fn Names.has(self, name: Str) -> Bool { @taken.has(name_key(name)) }

// Takes the wanted name, or if that's too long or in use, its start and a hash of the whole. A hash
// keeps a name the same when other tables are added, which a counter wouldn't. It returns none only
// if all 16 million endings are in use.
pub fn Names.invent(edit self, wanted: Str) -> Text? {
  claim @limit == old @limit
  claim if result is some(name) {
    name.size <= @limit and not (old self).has(name) and @has(name)
  }

  claim every key in old @taken { @taken.has(key) }
  claim if wanted.size <= @limit and not (old self).has(wanted) { result == wanted }

  if wanted.size <= @limit and @taken.add(name_key(wanted)) { return wanted }

  start = wanted.first_bytes(@limit - hash_digits - 1)
  hash = Int(fnv.hash_32(wanted))
  for attempt in 0..hash_count {
    name = "{start}_{((hash + attempt) % hash_count).hex(hash_digits)}"
    if @taken.add(name_key(name)) { return name }
  }

  none
}
