# Reviews

## 2027-01-07, at 94a169a

I called the package from a program of my own, and ran its scripts in SQLite 3.40.1 and
PostgreSQL 15. MySQL's weren't run, since there's no server here.

These showed nothing wrong:
- Chains of drawn upgrades on tables with rows: about 14,800 upgrades in SQLite and 2,700 in
  PostgreSQL. Names were chosen to clash with generated ones, under limits down to 8 bytes, and
  PostgreSQL's dialect had types taken away. Each kept its rows, and had a fresh install's catalog.
- SQLite tables and columns named `true`, `rowid`, `temp`, `child` and the like, on a cycle.
- Rings of 10,000 tables, 1,600 columns, 40,000 choices, the largest sizes of each type, no tables,
  an `int16` identity that's widened once it's used up, and a dialect that writes bytes as `0x…`.

### Bugs

**1. In PostgreSQL, changing the types of several columns takes minutes and many times the table's
disk space.**
- Input: a table with an identity, a unique `varchar(40)`, an indexed `int64` and twelve `int32`
  columns, with 4 million rows (0.9 GB). All twelve are wanted as `decimal(13, 3)`, and the script is
  run in a transaction, as README.md says.
- Right: about 15 s, and room for one more copy. PostgreSQL made the same twelve changes in that
  time, at 1.8 GB, when they were written by hand as one statement.
- Seen: 126 s, and the database had grown to 11 GB by the script's end. The table is locked
  throughout. With 2 million rows it was 58 s against 6 s. README.md warns of neither cost.
- SQLite has a milder case. Changing one column's type in a table of 2 million rows, with three
  indexes on random texts, took 44 s. The same statements took 10 s with the indexes made last.

**2. In SQLite, a check can refuse the very number that it allows, and a default can be another
number than the declared one.**
- Input: a `float64` column `x` with the check `:compare("x", :at_least, :decimal("0.002877"))` and
  the default 0.002877. Insert 0.002877 as a bound parameter, here from Python.
- Right: it's accepted, and the default equals it, as in PostgreSQL. NOTES.md says that a number in
  a check on a float is rounded as the column would round it, and the column does hold 0.002877.
- Seen: "CHECK constraint failed: ck_t_x". An upgrade that adds the check to a table with that row
  fails too. The default is stored as 0.0028770000000000002, the next float up, which
  `WHERE x = ?` with 0.002877 doesn't find. A `decimal(9, 6)` with `is_in` refuses it as well.
- It's rare, and doesn't show if the row's number is written in the SQL. Of the numbers with six
  places below 0.2, 52 are affected, such as 0.005754 and 0.011227. I found none with fewer places.

### Known gaps, for the owner to decide

README.md or NOTES.md names each of these. I tried them, and they could hurt a user. Worst first:

1. **A SQLite upgrade that's run twice wipes the columns that it added, with no error.** Add
   `points` with the default 0, set it to 50, and run the same script again. It succeeds, and
   `points` is 0. PostgreSQL refuses the second run. An installer that's retried would do this, and
   README.md only says that a column is lost if the installed description lacks it. A column and an
   index that I'd added by hand vanished as silently. Should the script refuse a table that isn't as
   it's described?
2. **SQLite's shell, without `-bail`, empties a table if one row is refused.** Make `email` required
   in a table of three rows, one with a null, and pipe the script in between BEGIN and COMMIT. It
   prints one error, and commits an empty table, with no spare copy left. That's how the shell runs
   by default.
3. **A postponed key in SQLite lets in orphans unless `recursive_triggers` is on,** and it's off by
   default. `INSERT OR REPLACE` removed a parent and left its child. `PRAGMA foreign_key_check`
   doesn't report it.
4. **An `int64` can't become a decimal or a float in SQLite,** though the ticket asks for that in all
   three dialects. This is the open question in NOTES.md.
5. **SQLite keeps values that don't fit their declared type:** 1.005 in a `decimal(5, 2)`, "soon" in
   a `date`, and eight characters in a `varchar(3)` if the second is a zero byte.
6. **SQLite gives a deleted row's identity to the next row,** so an id that's kept elsewhere can come
   to mean another row.
7. **In PostgreSQL, widening a `float32` can fail on rows that were valid.** A 0.1 under "at most
   0.1" stops the upgrade to `float64`.
8. **SQLite's shell changes a default that holds a CR LF** to one with a LF, with no error.

### What's called proved

I made these slips together in a copy, and `stet prove` still passed, so README.md now calls each of
these jobs only tested:
- A copied table's rows are never saved before it's dropped.
- An upgrade drops the kept columns, sets a column's old type, and swaps SET and DROP NOT NULL.
- An upgrade's `tmp` names ignore the dialect's limit and the names in use.
- CREATE TABLE leaves out every required column.
- `upgrade` refuses every float.

## 2027-01-07, a second look, at c9b9e06

The first review compared catalogs and rows, so I tried how a database behaves after an upgrade, in
SQLite 3.40.1 and PostgreSQL 15. MySQL's scripts still weren't run. The first review's two bugs
stand, since no code has changed. I didn't check what's called proved.

These showed nothing wrong:
- About 32,000 deletes and changes of keys on 2,700 drawn, upgraded schemas, with cycles and columns
  that are in several keys. None left an orphan. Wherever both accepted a statement, the rows were
  as in a fresh install of either database, or as before the upgrade. But see bug 1.
- A SQLite upgrade of a million rows that's killed midway, runs out of room, or meets another writer.
- SQLite's triggers on 300,000 rows, 1,000 tables with 8 keys each, timestamps from the year 1 to
  9999, and a choice with a line break in the README's `-- Emulated:` comment.

### Bugs

**1. After a harmless upgrade, a DELETE that worked is refused, though a fresh install accepts it.**
- Input, in PostgreSQL: `users(id)` and `posts(id, writer, editor)`. Both columns refer to `users`,
  `writer` first and with `on_delete: :cascade`. User 1 wrote and edited post 1. The upgrade only
  renames `writer` to `author`. Then run `DELETE FROM users`.
- Seen: it "violates foreign key constraint fk_posts_editor".
- Input, in SQLite: these tables, in this order, each with an identity `id` and one row that refers
  to the others' rows. The upgrade only adds a nullable `note` to `sites`. Then run `DELETE FROM orgs`.
  - `orgs`
  - `sites`, whose `org` refers to `orgs` with a cascade on delete
  - `people`, whose `site` refers to `sites` with a cascade on delete, and `team` to `teams`
  - `teams`, whose `org` refers to `orgs` with a cascade on delete, and nullable `lead` to `people`
- Seen: "FOREIGN KEY constraint failed: fk_teams_lead", even after a VACUUM and a new connection.
- Right: both succeed, as they do before the upgrade and in a fresh install of the wanted tables.
  The first also does after PostgreSQL's own RENAME COLUMN. Rule 10 lets the order of constraints
  differ, but nothing warns that old customers' databases then refuse what new ones accept.
- About 1 drawn statement in 1,000 changed in this way, half of them from refused to accepted.

**2. In SQLite, renaming a column can make a view give a wrong answer, with no error.**
- Input: `orders(id, total)` with the totals 5 and 7, and a view that's added by hand,
  `CREATE VIEW sales AS SELECT sum("total") FROM "orders"`. The upgrade renames `total` to `amount`.
- Right: the view still gives 12, as it does after PostgreSQL's upgrade and after SQLite's own
  RENAME COLUMN, or else the script fails. README.md's list of what's lost doesn't have views.
- Seen: the script succeeds, and the view gives 0.0. Without the quotes, reading the view fails.
- Likewise, once a table is renamed, a hand-made table that refers to it refuses a valid row, with
  "no such table". PostgreSQL's goes on working.

**3. A dialect that sets `units_per_item` loses a `varchar`'s length, and doesn't say so.**
- Input: PostgreSQL's dialect with `NativeSized { name: "varchar", max_size: 4000, units_per_item: 4 }`
  as its `varchar`, which types.stet advises for a database that counts bytes. Declare a
  `varchar(3)`, and insert 'abcdefghijkl'.
- Right: it's refused, and the column is listed as emulated, as happens if the dialect has no
  `varchar` at all. README.md says that a wider type gets a check on its length and is listed, and
  rule 6 that nothing declared is silently lost.
- Seen: the column is a `varchar(12)` with no check, `emulated` is empty, and all 12 characters are
  stored. The three built-in dialects aren't affected.

**4. A SQLite upgrade needs two or three times the spare room that README.md says.**
- Input: add a nullable column to a table of a million rows, in a 206 MB file.
- Right: about 412 MB in all, since it "takes room for a second copy".
- Seen: 618 MB with the journal, or 826 MB in WAL mode. The file stays at 412 MB afterward.

**5. In a SQLite database that's in UTF-16, a check doesn't order text by code point.**
- Input: `PRAGMA encoding = 'UTF-16le'`, a `text` column with the check "at most Z", and 'Łódź'.
- Right: it's refused, as in UTF-8. NOTES.md promises that order, and nothing asks for UTF-8 in SQLite.
- Seen: it's accepted.

### Known gaps, for the owner to decide

These are the ones that the first review didn't list. Worst first:

1. **SQLite refuses an ordinary cascade on a cycle.** Take `orgs`, `teams` and `people`, in that
   order. The last two cascade from `orgs`, and refer to each other as in README.md's first example.
   An org with a team and a member can't be deleted, though PostgreSQL deletes it. README.md says
   that triggers "may refuse" such a change. In drawn schemas that was about 1 statement in 130.
2. **An upsert puts an orphan into a SQLite table that refers to itself.** With
   `on_update: :set_null`, a new row with a missing parent got in by
   `ON CONFLICT (id) DO UPDATE SET id = excluded.id, …`. It didn't with the other two actions.
3. **`UPDATE OR FAIL` leaves an orphan in SQLite,** if a trigger's cascade breaks the child's check.
   It reports the error, but keeps the parent's new key.
4. **With `standard_conforming_strings` off, PostgreSQL changes a default with no error.**
   `C:\temp\new` gets a tab and a line break.
5. **A valid row can be refused by just one database.** PostgreSQL refuses 1,000 varied Chinese
   characters in a unique `varchar(1000)`, as README.md warns. Two cases with a `float32` have no
   warning. Only PostgreSQL refuses 0.1 as "at most" a decimal column's 0.1. Only SQLite refuses a
   program's 32-bit 0.1 as "at most 0.1".

## Mended since

The first review's known gaps 1 and 2, and the second's bugs 2 and 3. Its bug 1 is mended for
PostgreSQL, and README.md gives SQLite's limit, as well as the room that bug 4 is about.
