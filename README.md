# tabledef

This package is for a product that installs on more than one database. You describe your tables
once, and it gives you the SQL that creates, upgrades and drops them in PostgreSQL, MySQL, SQLite or
a dialect of your own. It maps the types, names the constraints, orders the statements and postpones
the foreign keys that form a cycle. It only writes text, so you run the scripts with your own
driver.

Add it to a Stet project with `stet add PATH/TO/THIS/FOLDER db/tabledef`.

## What you have to do

**In every database,** keep the description that each release installed, since an upgrade starts
from it. Run an upgrade in a transaction, and at the first statement that fails, stop and roll back.

**In PostgreSQL,** use a database in UTF-8, and leave `standard_conforming_strings` on, as it is by
default.

**In MySQL:**
- Take a backup before an upgrade, and try it on a copy first, since MySQL can't roll one back.
- Leave strict mode on and `NO_BACKSLASH_ESCAPES` off, as they are by default.

**In SQLite:**
- Set `PRAGMA foreign_keys = ON` and `PRAGMA recursive_triggers = ON` on each connection, or rows
  can be left that refer to nothing.
- Set `PRAGMA foreign_keys = OFF` before an upgrade's BEGIN and before the removal script, and
  switch it on again afterward.
- If you run a script in SQLite's shell, give it `-bail`, so that it stops at a failure.

Each database also has [limits](#limits), which are listed further down.

## Creating tables

Pass your tables to `generate`, in any order. These two refer to each other, so one of the foreign
keys is added once both exist.

```stet
import db/tabledef { Column, ForeignKey, Table }

fn main() {
  teams = Table {
    name: "teams",
    columns: [Column("id", :int64, default: :identity), Column("lead", :int64, is_nullable: true)],
    primary_key: ["id"],
    foreign_keys: [ForeignKey { columns: ["lead"], target: "people", on_delete: :set_null }],
  }

  people = Table {
    name: "people",
    columns: [
      Column("id", :int64, default: :identity),
      Column("team", :int64),
      Column("role", :one_of(["staff", "guest"]), default: :value(:text("staff"))),
      Column("age", :int16),
    ],
    primary_key: ["id"],
    foreign_keys: [ForeignKey { columns: ["team"], target: "teams" }],
    checks: [:compare("age", :at_least, :integer(18))],
  }

  scripts = tabledef.generate([teams, people], tabledef.postgres)
  for emulation in scripts.emulated { Console.print("-- Emulated: {emulation}") }
  Console.print(scripts.create.text())
}
```

It prints this:

```sql
-- Emulated: people.role: one_of(["staff", "guest"]) is stored as varchar(5), with a check
CREATE TABLE "people" (
  "id" bigint NOT NULL GENERATED BY DEFAULT AS IDENTITY,
  "team" bigint NOT NULL,
  "role" varchar(5) NOT NULL DEFAULT 'staff',
  "age" smallint NOT NULL,
  CONSTRAINT "pk_people" PRIMARY KEY ("id"),
  CONSTRAINT "ck_people_age" CHECK ("age" >= 18),
  CONSTRAINT "ty_people_role" CHECK ("role" IN ('staff', 'guest'))
);

CREATE TABLE "teams" (
  "id" bigint NOT NULL GENERATED BY DEFAULT AS IDENTITY,
  "lead" bigint,
  CONSTRAINT "pk_teams" PRIMARY KEY ("id"),
  CONSTRAINT "fk_teams_lead" FOREIGN KEY ("lead") REFERENCES "people" ("id") ON DELETE SET NULL
);

ALTER TABLE "people" ADD CONSTRAINT "fk_people_team" FOREIGN KEY ("team") REFERENCES "teams" ("id");
```

`scripts.drop` removes it all again. Each script has its `statements`, for a driver that takes one
at a time. `scripts.emulated` lists what the database lacks, and what stands in for it. `generate`
fails with a `Problem`, which names the table and the reason, if a declaration is wrong or the
dialect can neither support nor emulate it.

For a larger example, run `stet build demo/main.stet -o tmp/demo && tmp/demo sqlite`.

This table shows what you can declare. A column is NOT NULL unless it says `is_nullable`.

| | What you can declare | Where it's defined |
|-|-|-|
| Tables | columns, `primary_key`, `unique_keys`, `foreign_keys`, `checks`, `indexes` | schema.stet |
| Types | `boolean`, `int16`, `int32`, `int64`, `decimal(digits, places)`, `float32`, `float64`, `varchar(n)`, `text`, `varbinary(n)`, `blob`, `date`, `timestamp` (UTC), `uuid`, `one_of(choices)` | types.stet |
| Defaults | `value(…)`, `now`, `identity` | schema.stet, values.stet |
| Checks | `compare`, `compare_columns`, `compare_length`, `is_in`, `is_null`, `negated`, `all_of`, `any_of` | checks.stet |

## Upgrading tables

Pass `upgrade` the description that's installed and the one that you want now. You tell it what to
rename and to drop, by the installed names, so it never guesses.

```stet
import db/tabledef { Changes, Column, ColumnRename, Table }

fn main() {
  installed = Table {
    name: "people",
    columns: [Column("id", :int32, default: :identity), Column("email", :varchar(100))],
    primary_key: ["id"],
  }

  wanted = Table {
    name: "people",
    columns: [
      Column("id", :int64, default: :identity),
      Column("login", :varchar(254)),
      Column("points", :int32, default: :value(:integer(0))),
    ],
    primary_key: ["id"],
    unique_keys: [["login"]],
  }

  changes = Changes {
    renamed_columns: [ColumnRename { table: "people", from: "email", to: "login" }],
  }

  upgrade = tabledef.upgrade([installed], [wanted], tabledef.postgres, changes)
  for emulation in upgrade.emulated { Console.print("-- Emulated: {emulation}") }
  Console.print("BEGIN;\n\n{upgrade.script}\nCOMMIT;")
}
```

It prints this:

```sql
BEGIN;

ALTER TABLE "people" ALTER COLUMN "id" SET DATA TYPE bigint;

ALTER TABLE "people" RENAME COLUMN "email" TO "login";

ALTER TABLE "people" ALTER COLUMN "login" SET DATA TYPE varchar(254);

ALTER TABLE "people" ADD COLUMN "points" integer NOT NULL DEFAULT 0;

ALTER TABLE "people" ADD CONSTRAINT "uq_people_login" UNIQUE ("login");

COMMIT;
```

`Changes` also has `renamed_tables`, `dropped_tables` and `dropped_columns`. Afterward the database
is as a fresh install would be, apart from its rows and the order of columns and constraints. The
script fails if existing rows break a wanted key, check or required column. It never commits your
transaction.

An upgrade can add, rename and drop tables and columns. It can add, change and remove defaults,
checks, unique keys, indexes and foreign keys, and make a column nullable or required. It can widen
a type within its kind: a larger integer or float, a decimal with no fewer digits on either side of
the point, a longer or unlimited text or binary, or more choices. Existing rows get a new column's
default, or else null, and an identity goes on counting.

It can also change an integer to a decimal or a float that holds each of its values exactly. Just
give the column its new type, along with any column at the other end of a foreign key. An identity
stays an integer.

| From | To a decimal with at least | Or to |
|-|-|-|
| `int16` | 5 digits before the point, such as `decimal(7, 2)` | `float32` or `float64` |
| `int32` | 10 digits before the point, such as `decimal(13, 3)` | `float64` |
| `int64` | 19 digits before the point, which SQLite doesn't have | no float |

The call fails with an `UpgradeProblem` (changes.stet), which names the table and any column, if:
- something that's installed is neither wanted nor listed, or a list doesn't fit the descriptions;
- a type changes in any other way, such as `int32` to `float32`, whatever the rows hold;
- a kept table's new column is required and has no default;
- a kept table's primary key or identity changes, beyond renaming or widening its columns.

## Using a dialect of your own

A `Dialect` (dialect.stet) is a plain record of what a database supports. Write your own, or adjust
one, as in `Dialect { ..tabledef.postgres, max_name_bytes: 30 }`. For a SQLite dialect that doesn't
start from `tabledef.sqlite`, remember to set `numbered_key`.

A type that a dialect lacks is stored in a wider one, with a check on its range, length or choices
where that's possible, and is listed in `emulated`. So is a `varchar` or a `varbinary` whose size is
multiplied by `units_per_item`. If you installed such a column without its check, add that by hand,
as the creation script now has it. Until then, an upgrade that changes the column fails.

A dialect's `alterations` (alterations.stet) say what an upgrade can change, and the call fails
where it needs more. One that says nothing can only make and drop whole tables, add indexes, and add
and drop foreign keys as its `late_keys` allow.

## Limits

### In every database

- A database's limits on a whole table, such as its number of columns or MySQL's row size, are left
  for it to report.
- An upgrade drops a unique key, a foreign key, a check or an index and makes it again if it changes
  at all, even just in its generated name. So a rename can take a while on a large table.
- The databases can differ on a `float32` at a check's very edge, such as 0.1. Only PostgreSQL
  refuses a `float32` 0.1 as "at most" a decimal column's 0.1, and only SQLite refuses a program's
  32-bit 0.1 as "at most 0.1".

### In PostgreSQL

- A row is refused if its entry in a key or an index is over about 2,700 bytes once it's compressed,
  though it fits its columns.
- An upgrade rewrites a table once for each column whose type changes, and PostgreSQL holds every
  copy until the commit. Changing twelve columns of a 0.9 GB table took two minutes and 11 GB.
- A `float32` that's widened keeps its exact value. Its 0.1 then reads as 0.10000000149011612, which
  a check for at most 0.1 refuses.
- The foreign keys to a table run in the order that they were made, which can decide whether a
  delete or a change of key is refused. So if an upgrade adds, changes or moves one, and any has an
  action, they're all made again in a fresh install's order, and their rows are checked again. Other
  keys are taken to be in that order already, which a restored dump's may not be.

### In MySQL

- The scripts have never been run against a MySQL server.
- MySQL commits each statement that changes a table, so an upgrade that fails is left half done.
- Don't run an upgrade twice if it drops `email` and adds `Email`. MySQL takes those for the same
  column, so the second run would wipe `Email`.
- Without strict mode, MySQL makes up a value for a column that's left out.
- MySQL is likely to refuse some scripts that are accepted here: those with a name that ends in a
  space or holds an emoji, or with a key of over 16 columns.

### In SQLite

These limits are on types and checks:
- SQLite has no decimals. Up to 15 digits are stored in a float, so round after arithmetic. More are
  refused, unless they're a whole number of up to 18. A number in a check is read as a float too,
  unless it's a 64-bit integer, so "at most 0.99999999999999999" accepts 1.
- SQLite 3.40 reads a few numbers of six or more places one float off, so "at least 0.002877"
  refuses a 0.002877 that's bound as a parameter. A default can be off in the same way.
- The emulated types let in more than they declare. A decimal's range is checked but not its places,
  so a `decimal(5, 2)` keeps 1.005. A date, a timestamp or a UUID can be any text. A `varchar`'s
  length is only counted up to a zero byte.
- A check orders text by code point only in a UTF-8 database, which is the default.
- A check can have about 1,000 conditions, in 30 levels of parentheses. It's left for SQLite to
  report one that has more.
- The shell reads a CR LF as a LF, even inside quotes. If a value of yours has one, run the script
  through a driver.

These are on keys:
- SQLite numbers any primary key whose type is written `integer`, so one that isn't an identity is
  written `int`. It holds the same values, but isn't the table's `rowid`.
- An identity gets the highest number in the table plus one. So if the row with the highest is
  deleted, its number is used again, which PostgreSQL never does.
- SQLite can't add a foreign key later, and no table may refer to a later one, so a postponed key is
  kept by triggers. They check each row as it changes and not at the end of the statement, so they
  may refuse a change that another key's cascade would have put right.
- `OR REPLACE` and `UPDATE OR FAIL` can leave a row that refers to nothing, so avoid them on tables
  that foreign keys link. `OR REPLACE` does that even to a native key, at least in 3.40.
  `UPDATE OR FAIL` does it if a trigger's cascade breaks a constraint.
- SQLite 3.40 can also let such a row into a table that refers to itself, with no triggers at all.
  It takes an UPDATE or an upsert that sets the key that's referred to, even to the same value. So
  leave that key out of a SET unless you mean to change it.
- If the removal script is run with foreign keys on, a table that refers to itself runs its delete
  actions as it goes, and those can fail.

These are on upgrades:
- A table is made anew if its CREATE TABLE changes, and never otherwise. Its rows are copied out and
  back, which takes several times its room, with the journal. If foreign keys are on, such a script
  fails before it changes anything.
- If that table has other columns or types than the installed description gives, or an index or a
  trigger that it doesn't give, the script fails, names the table and changes nothing. So a second
  run loses nothing. Column order doesn't count, and nor do defaults and constraints that you
  changed by hand, which become the wanted ones.
- An upgrade can't mend what you made by hand, so the script fails if it would change a table under
  something of yours. It names the table, and changes nothing. Drop what you made, and make it again
  afterward. Any use of the table's name as a word counts, even as a column's. These are the cases:
  - A view or a virtual table names the table, and the table or a column is renamed or dropped.
  - A foreign key refers to the table, and the table or that key is renamed or dropped.
  - A trigger names the table, and the table is made anew or dropped.
- A view never stops a new column or a dropped index, though those can affect its `SELECT *`, its
  bare column names in a join or its `INDEXED BY`.
- Don't begin the name of anything that you make by hand with `tmp_upgrade`.
- Without `-bail`, the shell carries on after a failure. The script then ends by rolling back your
  whole transaction, with "NOT NULL constraint failed: tmp_upgrade.succeeded", so all is as it was.
  The first error is the cause. What you send after the script is then outside the transaction, so
  don't record a new version there unless you stop at a failure.
- The order in which foreign keys run isn't put right, since that would copy more tables. So where
  they form a cycle, an upgraded database may refuse a delete or a change of key that a fresh
  install accepts, or the other way round. It helps to delete the rows that refer to a row first.

## What's proved, and what's tested

The proofs hold for every schema and dialect, but all of them have these limits:
- They're about calls that succeed. That a valid schema or upgrade is accepted is only tested.
- They're about what the package decides and writes. What a database does with it is only tested.
- **An upgrade's statements are only tested.** That includes their order, their `tmp` names, and the
  types and NOT NULLs that they set. The last two points below prove its plan, which says what's
  kept, and as what.

Each point below says what's proved, and under it, what's left to the tests.
- **Order.** The creation script creates each table. A foreign key, an index or a key's trigger
  comes after the tables that it needs, apart from the one that's being created.
  - It's only tested that no table is created twice, and that the text of a REFERENCES or a trigger
    names just those tables.
- **Cycles.** A foreign key is postponed only if it's on a cycle of declared keys.
  - It's only tested that each key is written once, with its columns and actions, that no other code
    adds one late, and that `postponed` lists the late ones.
- **Removal.** The removal script drops just the tables, postponed keys and triggers that the
  creation script made, by the same names, last first.
  - It's only tested that the database is left empty.
- **Names.** A name that's generated for the creation script fits the dialect's limit, and differs
  from each table's name and each other generated name. One that fits and is free isn't changed.
  - It's only tested that each constraint, index and trigger is written with such a name, and that
    PostgreSQL makes up none that clashes. Telling which names differ only in case is only tested
    too.
- **Types.** The type that's chosen for a column holds every value of its declared type, and is the
  declared type if the dialect has that. This takes the dialect at its word, and takes a 64-bit
  float to hold any number of 15 digits.
  - It's only tested that the type is written with the right one of the dialect's names and the
    right size, and that a wider type is found when there is one.
- **Columns.** A column's definition has a type that's wide enough, and says NOT NULL unless the
  column is nullable. A primary key that isn't an identity doesn't get the type name that would
  number it, such as SQLite's `integer`, if the dialect's `numbered_key` gives another.
  - It's only tested that each column's definition gets into its CREATE TABLE, and that a nullable
    column takes a null.
- **Quotes.** A quoted name or text reads back as itself, and ends where it should (proved.stet).
  The closing quote has to be one byte, and for text not a backslash, as in the built-in dialects.
  - It's only tested that everything is quoted in each place where it's written, and that other
    values are written correctly.
- **What an upgrade keeps.** The plan keeps each installed table and column that isn't listed to
  drop, under its own name or its listed new one. It drops a kept table only in a dialect that
  copies tables.
  - **It's only tested that no row or value is lost:** that a copied table's rows are saved and put
    back, and that no kept column is dropped. It's also only tested that the rows are checked, that
    the result is as a fresh install would be, and that the rules on primary keys, identities and
    new columns are kept.
- **Changes of type.** A kept column's new type holds every value of its old one, taking a `float32`
  to hold whole numbers up to 2^24. The function that compares two types lets an integer become any
  type that holds it, and lets no other type become another kind of number.
  - It's only tested that `upgrade` accepts just the changes that this function allows.

Defaults, checks, triggers, refusals and the list of emulations are only tested:
- **In real SQLite and PostgreSQL,** drawn schemas with awkward names are created and removed. Drawn
  rows go into tables with drawn defaults and checks. A model says which are kept and what they
  hold, and the database has to agree (tests/trials/). Numbers of every size are tried in checks,
  and each database's own names are tried for tables.
- **In real SQLite,** each type is tried in and out of keys, with and without a default and nulls.
  Drawn rings of tables get upserts and changes to many rows at once, and none may leave an orphan.
  Where no column is in two keys, the triggers also have to act as native keys do, apart from
  checking sooner.
- **In real SQLite and PostgreSQL,** drawn upgrades are run on tables with rows. A model says what
  the rows become, or which rule they break, and the catalog has to be that of a fresh install, or
  after a rollback, the installed one. SQLite's are also run with foreign keys on. Each integer's
  largest and smallest values are carried into the smallest decimals and floats that are allowed.
- **In real PostgreSQL,** drawn upgrades of tangled keys have to answer deletes and changes of keys
  as a fresh install does, and run the keys in its order.
- **In real SQLite,** upgrades are carried on with after a failure: a refused row, a full disk, or a
  statement that's made to fail, with or without its transaction. Each has to end as it was before,
  or upgraded in full. Drawn upgrades are also run twice, and after columns, indexes, triggers,
  views and tables are added by hand.
- **In drawn dialects,** a column has to be listed and checked if it's written as another type.
- **By reading the SQL** of all three dialects, the tables, keys and indexes that it makes have to
  be those that were declared, and each name and text has to read back, in triggers and messages
  too.

For MySQL, only the text of the scripts is tested. Its upgrades are run on a model of the server's
schema, which has no rows (tests/mysql_model.tests).

`stet test --scripts` runs it all, along with the two examples above. It needs `sqlite3` and
PostgreSQL installed, and doesn't pass without them. It starts PostgreSQL itself, unless
`STET_TEST_POSTGRES` names one that's running.
