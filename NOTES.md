# Notes

## Rules that must always hold
1. No statement of any script refers to a table or a column that doesn't exist at that point, apart
   from what it creates.
2. A foreign key is postponed only if it's on a cycle.
3. Every generated name fits the dialect's limit, and differs from every other one and from every
   table's name.
4. A column is never mapped to a narrower type: whatever fits as declared fits as stored.
5. The removal script removes all that the creation script made, even once the tables have rows.
   In SQLite, it has to be run with foreign keys switched off.
6. Nothing that I declare is silently lost. It's in the script, it's listed as emulated, or the
   call fails. So a column that's given more room than I declared is listed as emulated.
7. No name or value of mine can break out of its quotes.
8. A column that isn't nullable refuses a null, and a column that's left out gets its declared
   default. The database makes up a value only where I declared an identity, which may take a null
   as a request for the next number.
9. An upgraded database is as a fresh install of the wanted tables would be, apart from its rows
   and the order of columns and constraints. It has the same generated names and nothing left over,
   so the wanted removal script and the next upgrade both work. In PostgreSQL, it also accepts and
   refuses the same deletes and changes of keys.
10. An upgrade never loses or changes a row or a value, except in the tables and columns that I
    listed to drop. That holds even if it's run twice, or carried on with after a failure in its
    transaction. In SQLite it holds with foreign keys on too, though the script may then fail.
    The exception is a MySQL script that drops `email` and adds `Email`. It isn't refused, though a
    second run would wipe `Email`.
11. What I made by hand in SQLite goes on working after an upgrade, or else the script fails and
    changes nothing. But my views and tables never stop one that renames and drops nothing. So the
    exception is an upgrade that affects a view's `SELECT *` or `INDEXED BY`, which goes ahead.

## Other rules
- Tables keep their declared order, except that each is preceded by those that it refers to. On a
  cycle, the key that's postponed is the one that leads back to the table that was reached first.
- Where SQLite's triggers keep a key, a statement whose cascade can't change a row is refused, even
  under `OR IGNORE`.
- Those triggers can make SQLite skip the check of a native key with `on_update: :set_null`. Where
  they might, that key gets two triggers as well, whose names end in `recheck`.
- A generated name is a prefix, the table and the columns. The prefixes are `pk`, `uq`, `fk`, `ck`,
  `ix`, `ty` for an emulated type's check, and `tr` for a trigger. Two more kinds count as
  generated: the usual name of an identity's sequence in PostgreSQL, such as `users_id_seq`, and a
  name that's only used while an upgrade runs, which begins with `tmp`.
- A generated name that's too long or in use keeps its start, and ends in `_` and six hex digits of
  a hash. My own names are never shortened, so a table's or a column's is refused if it's too long.
- Names are measured in bytes of UTF-8, and a dialect's limit is at least 8.
- Two names that differ only in case are duplicates, but a reference or a name in an upgrade's list
  has to match exactly. So `email` can be dropped while a new `Email` is added, but it can't be
  renamed to `Email`, which is already installed, ignoring case.
- A name can't be empty or hold a control character. SQLite refuses tables named `old` and `new`,
  and PostgreSQL refuses its system columns' names, such as `xmin`.
- A table's name can't begin with `sqlite_` in SQLite, or `pg_` in PostgreSQL, in any case. To keep
  a `pg_` name that isn't in PostgreSQL's catalog, clear the dialect's `reserved_table_prefixes`.
- A foreign key refers to a primary or a unique key, and its columns have exactly that key's types.
- A primary key's columns can't be nullable. An identity is an integer, and the whole primary key.
- An adjusted SQLite dialect refuses an identity whose type it doesn't write as `integer`.
- A default has to fit its column without being cut or rounded, though a float may round it. A value
  in a check has to be of the right kind, but needn't fit.
- A number in a check on a float is rounded as the column would round it, so "at most 0.1" accepts
  0.1, within README.md's limits. It has to be in the range of a `float64`, or for `is_in`, of the
  column's own type.
- A check orders text by code point, whatever the database's collation is. SQLite needs UTF-8 for
  it.
- Dates and timestamps in defaults and checks are in the years 1 to 9999. Text has no zero byte.
- An emulated timestamp is written as `2027-01-31 23:59:59.000000`, and an emulated UUID in lower
  case with hyphens.
- MySQL refuses a key or an index that could be over 3,072 bytes, and a check on an identity or on a
  column that a foreign key's action sets.

## Other rules of an upgrade
- A column may be listed to drop along with its table, but not to rename.
- A refusal names a table or a column by its installed name, if it has one.
- Choices are a kind of their own, so they can't become a text.
- To change a column's type, a dialect that doesn't copy tables also has to be able to set the
  column's default, and to remake its checks and foreign keys.
- Giving a kept table its first primary key, or reordering the key's columns, is a change to it.
- A column that becomes required keeps its nulls, even if it has a default, so the script fails.
- A table keeps its rows even if all of its columns are replaced.
- In SQLite, rows are checked against a foreign key if it's new, or if either of its tables is
  copied. An orphan elsewhere doesn't stop an upgrade.
- In SQLite, a table that's copied or dropped has to be there under just its name, in the same case.
  An index or a trigger counts as described only if its statement is the creation script's.
- Removing a unique key counts as dropping something, if a foreign key of mine refers to it.
- A SQLite script is all or nothing even with no transaction, since it uses savepoints. But an
  upgrade from no tables is just the creation script, so it doesn't roll itself back.
- If one of SQLite's triggers has to be made again, they all are, so that they run in the same
  order.
- A dialect that can't add a foreign key later can't put its keys back in a fresh install's order.
