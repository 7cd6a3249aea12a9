# Notes

## Open questions about the spec
- May a SQLite table refer to one that's created later? Rule 1 says no, so triggers keep a postponed
  key. But `UPDATE OR FAIL` can stop a trigger's cascade halfway and leave an orphan, which a native
  key wouldn't. So can a cascade without `recursive_triggers`. And if a row has two postponed keys to
  one parent, the one with no action may refuse a delete before the other cascades. For now rule 1
  stands, and the README warns of these.
- Should triggers also check the keys of a SQLite table that refers to itself? SQLite 3.40 can let
  an orphan into one. They'd stop that, but refuse an INSERT that lists a child before its parent.
  For now the README warns of it.
- May an identity give out a deleted row's number again? In SQLite it does if that was the highest,
  and in PostgreSQL it never does. AUTOINCREMENT would stop that, but leaves a `sqlite_sequence`
  table that can't be dropped, against rule 5.
- Should an emulated type refuse more? In SQLite a `decimal(5, 2)` keeps 1.005, a date can be any
  text, and a `varchar`'s length is only counted up to a zero byte. Stricter checks would also refuse
  unrounded sums, and dates in a driver's own form.
- Should SQLite refuse a check that sets an exact column beside a number of over 15 digits, other
  than a 64-bit integer? It reads one as a float, so "at most 0.99999999999999999" accepts 1. For now
  it's allowed, since most such checks work.
- Should PostgreSQL refuse a key or an index whose values could be over 2,700 bytes, as MySQL does at
  3,072? For now it's allowed, and only such a row is refused. Otherwise no `text` could be in a key.
- Should a text survive SQLite's shell, which drops the CR of a CR LF, and a server whose backslash
  setting isn't the default? It would have to be written as an expression, and not just quoted. For
  now the README warns of both.
- Can the scripts be run on a MySQL server? None has been at hand. It's likely to refuse some that
  are accepted here: a name that ends in a space or holds an emoji, and a key of over 16 columns.

## Rules that must always hold
1. No statement refers to a table that doesn't exist at that point, apart from the one it creates.
2. A foreign key is postponed only if it's on a cycle.
3. Every generated name fits the dialect's limit, and differs from every other one and from every
   table's name.
4. A column is never mapped to a narrower type: whatever fits as declared fits as stored.
5. The removal script removes all that the creation script made, even once the tables have rows.
   In SQLite, it has to be run with foreign keys switched off.
6. Nothing that I declare is silently lost. It's in the script, it's listed as emulated, or the
   call fails.
7. No name or value of mine can break out of its quotes.
8. The database makes up a column's value only where I declared an identity.
9. A column that isn't nullable refuses a null, and a column that's left out gets its declared
   default. An identity may take a null as a request for the next number.

## Other rules
- Tables keep their declared order, except that each is preceded by those that it refers to. On a
  cycle, the key that's postponed is the one that leads back to the table that was reached first.
- In SQLite a postponed key is kept by triggers, and never by a reference to a table that comes
  later, though SQLite would accept one.
- If a trigger's cascade can't change a row, the statement is refused, even under `OR IGNORE`.
- Those triggers can make SQLite skip the check of a native key with `on_update: :set_null`. Where
  they might, that key gets two triggers as well, whose names end in `recheck`.
- If no type is wide enough, or a feature can't be emulated, the call fails and says why.
- My own names are never shortened. A table or a column whose name is over the limit is refused.
- A generated name is a prefix, the table and the columns. The prefixes are `pk`, `uq`, `fk`, `ck`,
  `ix`, `ty` for an emulated type's check, and `tr` for a trigger.
- In PostgreSQL, an identity's sequence has its usual name, such as `users_id_seq`. That counts as a
  generated name.
- A name that's too long or in use keeps its start, and ends in `_` and six hex digits of a hash.
- Names are measured in bytes of UTF-8, and a dialect's limit is at least 8.
- Two names that differ only in case are duplicates, but a reference has to match its name exactly.
- A name can't be empty or hold a control character. SQLite refuses tables named `old` and `new`,
  and PostgreSQL refuses its system columns' names, such as `xmin`.
- A table's name can't begin with `sqlite_` in SQLite, or `pg_` in PostgreSQL, in any case. To keep
  a `pg_` name that isn't in PostgreSQL's catalog, clear the dialect's `reserved_table_prefixes`.
- A foreign key refers to a primary or a unique key, and its columns have exactly that key's types.
- A primary key's columns can't be nullable. An identity is an integer, and the whole primary key.
- An adjusted SQLite dialect refuses an identity whose type it doesn't write as `integer`.
- A default has to fit its column without being cut or rounded, though a float may round it. A value
  in a check has to be of the right kind, but needn't fit.
- A number in a check on a float is rounded as the column would round it, so "at most 0.1" accepts
  0.1. It has to be in the range of a `float64`, or for `is_in`, of the column's own type.
- A check orders text by code point, whatever the database's collation is.
- Dates and timestamps in defaults and checks are in the years 1 to 9999. Text has no zero byte.
- An emulated date, timestamp or UUID is text, whose form isn't checked. A timestamp's form is
  `2027-01-31 23:59:59.000000`, and a UUID's is lower case with hyphens.
- An emulated decimal's check covers its range, and not its number of places.
- MySQL refuses a key or an index that could be over 3,072 bytes, and a check on an identity or on a
  column that a foreign key's action sets.
