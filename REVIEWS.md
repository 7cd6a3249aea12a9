# Reviews

## 2027-01-07, at 94a169a

I called the package from a program of my own, and ran its scripts in SQLite 3.40.1 and
PostgreSQL 15. MySQL's weren't run, since there's no server here.

These showed nothing wrong:
- Chains of drawn upgrades on tables with rows: about 14,800 upgrades in SQLite and 2,700 in
  PostgreSQL. Names were chosen to clash with generated ones, under limits down to 8 bytes, and
  PostgreSQL's dialect had types taken away. Each kept its rows, and had a fresh install's catalog.
- SQLite tables and columns named `true`, `rowid`, `temp`, `child` and the like, on a cycle.
- Rings of 10,000 tables, 1,600 columns, 40,000 choices, the largest sizes of each type, no tables,
  an `int16` identity that's widened once it's used up, and a dialect that writes bytes as `0x…`.

### Bugs

**1. In PostgreSQL, changing the types of several columns takes minutes and many times the table's
disk space.**
- Input: a table with an identity, a unique `varchar(40)`, an indexed `int64` and twelve `int32`
  columns, with 4 million rows (0.9 GB). All twelve are wanted as `decimal(13, 3)`, and the script is
  run in a transaction, as README.md says.
- Right: about 15 s, and room for one more copy. PostgreSQL made the same twelve changes in that
  time, at 1.8 GB, when they were written by hand as one statement.
- Seen: 126 s, and the database had grown to 11 GB by the script's end. The table is locked
  throughout. With 2 million rows it was 58 s against 6 s. README.md warns of neither cost.
- SQLite has a milder case. Changing one column's type in a table of 2 million rows, with three
  indexes on random texts, took 44 s. The same statements took 10 s with the indexes made last.

**2. In SQLite, a check can refuse the very number that it allows, and a default can be another
number than the declared one.**
- Input: a `float64` column `x` with the check `:compare("x", :at_least, :decimal("0.002877"))` and
  the default 0.002877. Insert 0.002877 as a bound parameter, here from Python.
- Right: it's accepted, and the default equals it, as in PostgreSQL. NOTES.md says that a number in
  a check on a float is rounded as the column would round it, and the column does hold 0.002877.
- Seen: "CHECK constraint failed: ck_t_x". An upgrade that adds the check to a table with that row
  fails too. The default is stored as 0.0028770000000000002, the next float up, which
  `WHERE x = ?` with 0.002877 doesn't find. A `decimal(9, 6)` with `is_in` refuses it as well.
- It's rare, and doesn't show if the row's number is written in the SQL. Of the numbers with six
  places below 0.2, 52 are affected, such as 0.005754 and 0.011227. I found none with fewer places.

### Known gaps, for the owner to decide

README.md or NOTES.md names each of these. I tried them, and they could hurt a user. Worst first:

1. **A SQLite upgrade that's run twice wipes the columns that it added, with no error.** Add
   `points` with the default 0, set it to 50, and run the same script again. It succeeds, and
   `points` is 0. PostgreSQL refuses the second run. An installer that's retried would do this, and
   README.md only says that a column is lost if the installed description lacks it. A column and an
   index that I'd added by hand vanished as silently. Should the script refuse a table that isn't as
   it's described?
2. **SQLite's shell, without `-bail`, empties a table if one row is refused.** Make `email` required
   in a table of three rows, one with a null, and pipe the script in between BEGIN and COMMIT. It
   prints one error, and commits an empty table, with no spare copy left. That's how the shell runs
   by default.
3. **A postponed key in SQLite lets in orphans unless `recursive_triggers` is on,** and it's off by
   default. `INSERT OR REPLACE` removed a parent and left its child. `PRAGMA foreign_key_check`
   doesn't report it.
4. **An `int64` can't become a decimal or a float in SQLite,** though the ticket asks for that in all
   three dialects. This is the open question in NOTES.md.
5. **SQLite keeps values that don't fit their declared type:** 1.005 in a `decimal(5, 2)`, "soon" in
   a `date`, and eight characters in a `varchar(3)` if the second is a zero byte.
6. **SQLite gives a deleted row's identity to the next row,** so an id that's kept elsewhere can come
   to mean another row.
7. **In PostgreSQL, widening a `float32` can fail on rows that were valid.** A 0.1 under "at most
   0.1" stops the upgrade to `float64`.
8. **SQLite's shell changes a default that holds a CR LF** to one with a LF, with no error.

### What's called proved

I made these slips together in a copy, and `stet prove` still passed, so README.md now calls each of
these jobs only tested:
- A copied table's rows are never saved before it's dropped.
- An upgrade drops the kept columns, sets a column's old type, and swaps SET and DROP NOT NULL.
- An upgrade's `tmp` names ignore the dialect's limit and the names in use.
- CREATE TABLE leaves out every required column.
- `upgrade` refuses every float.
