# Notes

## Open questions
- A view can be harmed by an upgrade that renames and drops no table or column: a new column changes
  its `SELECT *`, or a dropped index breaks its `INDEXED BY`. Rule 13 says both that it has to go on
  working, and that it mustn't stop such an upgrade. The upgrade goes ahead. Should it be refused?
- MySQL ignores the case of a column's name. So a script that drops `email` and adds `Email` would
  wipe `Email` if it's run twice, against rule 11. A guard couldn't be tried with no server at hand.
  Should the call refuse that upgrade for MySQL? For now, README.md warns of it.

## Rules that must always hold
1. No statement refers to a table that doesn't exist at that point, apart from the one it creates.
2. A foreign key is postponed only if it's on a cycle.
3. Every generated name fits the dialect's limit, and differs from every other one and from every
   table's name.
4. A column is never mapped to a narrower type: whatever fits as declared fits as stored. One
   that's given more room than I declared is listed as emulated.
5. The removal script removes all that the creation script made, even once the tables have rows.
   In SQLite, it has to be run with foreign keys switched off.
6. Nothing that I declare is silently lost. It's in the script, it's listed as emulated, or the
   call fails.
7. No name or value of mine can break out of its quotes.
8. The database makes up a column's value only where I declared an identity.
9. A column that isn't nullable refuses a null, and a column that's left out gets its declared
   default. An identity may take a null as a request for the next number.
10. An upgraded database is as a fresh install of the wanted tables would be, apart from its rows
    and the order of columns and constraints. It has the same generated names and nothing left over,
    so the wanted removal script and the next upgrade both work. In PostgreSQL, it also accepts and
    refuses the same deletes and changes of keys.
11. An upgrade never loses or changes a row or a value, except in the tables and columns that I
    listed to drop. That holds even if it's run twice, or carried on with after a failure in its
    transaction. In SQLite it holds with foreign keys on too, though the script may then fail.
12. No statement of an upgrade refers to a table or a column that doesn't exist at that point, apart
    from what it creates.
13. What I made by hand in SQLite goes on working after an upgrade, or else the script fails and
    changes nothing. But my views and tables never stop one that renames and drops nothing.

## Other rules
- Tables keep their declared order, except that each is preceded by those that it refers to. On a
  cycle, the key that's postponed is the one that leads back to the table that was reached first.
- No SQLite table refers to a later one, though SQLite would accept that. A postponed key is kept by
  triggers.
- If a trigger's cascade can't change a row, the statement is refused, even under `OR IGNORE`.
- Those triggers can make SQLite skip the check of a native key with `on_update: :set_null`. Where
  they might, that key gets two triggers as well, whose names end in `recheck`.
- If no type is wide enough, or a feature can't be emulated, the call fails and says why.
- My own names are never shortened. A table or a column whose name is over the limit is refused.
- A generated name is a prefix, the table and the columns. The prefixes are `pk`, `uq`, `fk`, `ck`,
  `ix`, `ty` for an emulated type's check, and `tr` for a trigger.
- In PostgreSQL, an identity's sequence has its usual name, such as `users_id_seq`. That counts as a
  generated name.
- A name that's too long or in use keeps its start, and ends in `_` and six hex digits of a hash.
- Names are measured in bytes of UTF-8, and a dialect's limit is at least 8.
- Two names that differ only in case are duplicates, but a reference has to match its name exactly.
- A name can't be empty or hold a control character. SQLite refuses tables named `old` and `new`,
  and PostgreSQL refuses its system columns' names, such as `xmin`.
- A table's name can't begin with `sqlite_` in SQLite, or `pg_` in PostgreSQL, in any case. To keep
  a `pg_` name that isn't in PostgreSQL's catalog, clear the dialect's `reserved_table_prefixes`.
- A foreign key refers to a primary or a unique key, and its columns have exactly that key's types.
- A primary key's columns can't be nullable. An identity is an integer, and the whole primary key.
- An adjusted SQLite dialect refuses an identity whose type it doesn't write as `integer`.
- A default has to fit its column without being cut or rounded, though a float may round it. A value
  in a check has to be of the right kind, but needn't fit.
- A number in a check on a float is rounded as the column would round it, so "at most 0.1" accepts
  0.1. It has to be in the range of a `float64`, or for `is_in`, of the column's own type.
- A check orders text by code point, whatever the database's collation is.
- Dates and timestamps in defaults and checks are in the years 1 to 9999. Text has no zero byte.
- An emulated date, timestamp or UUID is text, whose form isn't checked. A timestamp's form is
  `2027-01-31 23:59:59.000000`, and a UUID's is lower case with hyphens.
- An emulated decimal's check covers its range, and not its number of places.
- MySQL refuses a key or an index that could be over 3,072 bytes, and a check on an identity or on a
  column that a foreign key's action sets.

## Other rules of an upgrade
- A name in a list has to match exactly. So `email` can be dropped while a new `Email` is added, but
  it can't be renamed to `Email`, which is already installed, ignoring case.
- A column may be listed to drop along with its table, but not to rename.
- A refusal names a table or a column by its installed name, if it has one.
- Choices are a kind of their own, so they can't become a text.
- An integer can become only a decimal or a float that holds each of its values exactly, whatever
  the rows hold. No other type can change its kind.
- A dialect needs the same alterations for that as for any wider type. So unless it copies tables,
  it also has to be able to set the column's default, and to remake its checks and foreign keys.
- Giving a kept table its first primary key, or reordering the key's columns, is a change to it.
- A column that becomes required keeps its nulls, even if it has a default, so the script fails.
- A table keeps its rows even if all of its columns are replaced.
- A table whose CREATE TABLE is the same in both creation scripts is never copied.
- In SQLite, rows are checked against a foreign key if it's new, or if either of its tables is
  copied. An orphan elsewhere doesn't stop an upgrade.
- In SQLite, a table that's copied or dropped has to be there under just its name, in the same case.
  An index or a trigger counts as described only if its statement is the creation script's.
- Removing a unique key counts as dropping something, if a foreign key of mine refers to it.
- A SQLite script that's run with no transaction is all or nothing too, since it uses savepoints.
- A SQLite upgrade from no tables is just the creation script, so it doesn't roll itself back.
- If one of SQLite's triggers has to be made again, they all are, so that they run in the same
  order.
- A dialect that can't add a foreign key later can't put its keys back in a fresh install's order.
- A name that's only used while the script runs begins with `tmp`, and counts as a generated name.
