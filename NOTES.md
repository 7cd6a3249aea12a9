# Notes

## Open questions about the spec
- May a SQLite table refer to one that's created later? Rule 1 says no, so triggers keep a postponed
  key. But `UPDATE OR FAIL` can stop a trigger's cascade halfway and leave an orphan, which a native
  key wouldn't. For now rule 1 stands, and the README warns of it.

## Rules that must always hold
1. No statement refers to a table that doesn't exist at that point, apart from the one it creates.
2. A foreign key is postponed only if it's on a cycle.
3. Every generated name fits the dialect's limit, and differs from every other one and from every
   table's name.
4. A column is never mapped to a narrower type: whatever fits as declared fits as stored.
5. The removal script removes all that the creation script made, even once the tables have rows.
   In SQLite, it has to be run with foreign keys switched off.
6. Nothing that I declare is silently lost. It's in the script, it's listed as emulated, or the
   call fails.
7. No name or value of mine can break out of its quotes.
8. The database makes up a column's value only where I declared an identity.
9. A column that isn't nullable refuses a null, and a column that's left out gets its declared
   default. An identity may take a null as a request for the next number.

## Other rules
- Tables keep their declared order, except that each is preceded by those that it refers to. On a
  cycle, the key that's postponed is the one that leads back to the table that was reached first.
- In SQLite a postponed key is kept by triggers, and never by a reference to a table that comes
  later, though SQLite would accept one.
- If a trigger's cascade can't change a row, the statement is refused, even under `OR IGNORE`.
- Those triggers can make SQLite skip the check of a native key with `on_update: :set_null`. Where
  they might, that key gets two triggers as well, whose names end in `recheck`.
- If no type is wide enough, or a feature can't be emulated, the call fails and says why.
- My own names are never shortened. A table or a column whose name is over the limit is refused.
- A generated name is a prefix, the table and the columns. The prefixes are `pk`, `uq`, `fk`, `ck`,
  `ix`, `ty` for an emulated type's check, and `tr` for a trigger.
- In PostgreSQL, an identity's sequence has its usual name, such as `users_id_seq`. That counts as a
  generated name.
- A name that's too long or in use keeps its start, and ends in `_` and six hex digits of a hash.
- Names are measured in bytes of UTF-8, and a dialect's limit is at least 8.
- Two names that differ only in case are duplicates, but a reference has to match its name exactly.
- A name can't be empty or hold a control character. SQLite refuses tables named `old` and `new`,
  and PostgreSQL refuses its system columns' names, such as `xmin`.
- A table's name can't begin with `sqlite_` in SQLite, or `pg_` in PostgreSQL, in any case. To keep
  a `pg_` name that isn't in PostgreSQL's catalog, clear the dialect's `reserved_table_prefixes`.
- A foreign key refers to a primary or a unique key, and its columns have exactly that key's types.
- A primary key's columns can't be nullable. An identity is an integer, and the whole primary key.
- An adjusted SQLite dialect refuses an identity whose type it doesn't write as `integer`.
- A default has to fit its column without being cut or rounded, though a float may round it. A value
  in a check has to be of the right kind, but needn't fit.
- A number in a check on a float is rounded as the column would round it, so "at most 0.1" accepts
  0.1. It has to be in the range of a `float64`, or for `is_in`, of the column's own type.
- A check orders text by code point, whatever the database's collation is.
- Dates and timestamps in defaults and checks are in the years 1 to 9999. Text has no zero byte.
- An emulated date, timestamp or UUID is text, whose form isn't checked. A timestamp's form is
  `2027-01-31 23:59:59.000000`, and a UUID's is lower case with hyphens.
- An emulated decimal's check covers its range, and not its number of places.
- MySQL refuses a key or an index that could be over 3,072 bytes, and a check on an identity or on a
  column that a foreign key's action sets.
