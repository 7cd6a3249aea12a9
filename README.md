# tabledef

Describe your tables once, and get the SQL that creates and drops them in PostgreSQL, MySQL, SQLite
or a dialect of your own. The package maps types, names constraints, orders the statements and
postpones the foreign keys that form a cycle. It only writes text, and connects to nothing.

Add it to a Stet project with `stet add PATH/TO/THIS/FOLDER db/tabledef`.

```stet
import db/tabledef { Column, ForeignKey, Table }

fn main() {
  teams = Table {
    name: "teams",
    columns: [Column("id", :int64, default: :identity), Column("lead", :int64, is_nullable: true)],
    primary_key: ["id"],
    foreign_keys: [ForeignKey { columns: ["lead"], target: "people", on_delete: :set_null }],
  }

  people = Table {
    name: "people",
    columns: [
      Column("id", :int64, default: :identity),
      Column("team", :int64),
      Column("role", :one_of(["staff", "guest"]), default: :value(:text("staff"))),
      Column("age", :int16),
    ],
    primary_key: ["id"],
    foreign_keys: [ForeignKey { columns: ["team"], target: "teams" }],
    checks: [:compare("age", :at_least, :integer(18))],
  }

  scripts = tabledef.generate([teams, people], tabledef.postgres)
  for emulation in scripts.emulated { Console.print("-- Emulated: {emulation}") }
  Console.print(scripts.create.text())
}
```

`scripts.drop` removes it all again. Each script has its `statements`, for a driver that takes one at
a time. `generate` fails with a `Problem`, which names the table and the reason, if a declaration is
wrong or the dialect can neither support nor emulate it.

demo/ is a larger example: `stet build demo/main.stet -o tmp/demo && tmp/demo sqlite`.

## What you can declare

| | | In |
|-|-|-|
| Tables | columns, `primary_key`, `unique_keys`, `foreign_keys`, `checks`, `indexes` | schema.stet |
| Types | `boolean`, `int16`, `int32`, `int64`, `decimal(digits, places)`, `float32`, `float64`, `varchar(n)`, `text`, `varbinary(n)`, `blob`, `date`, `timestamp` (UTC), `uuid`, `one_of(choices)` | types.stet |
| Defaults | `value(…)`, `now`, `identity` | schema.stet, values.stet |
| Checks | `compare`, `compare_columns`, `compare_length`, `is_in`, `is_null`, `negated`, `all_of`, `any_of` | checks.stet |

A column is NOT NULL unless it says `is_nullable`.

## Dialects

A `Dialect` (dialect.stet) is a plain record of what a database supports. Write your own, or adjust
one, as in `Dialect { ..tabledef.postgres, max_name_bytes: 30 }`. A type that it lacks is stored in a
wider one, with a check on its range, length or choices where that's possible, and is listed in
`emulated`.

- **SQLite** can't add a foreign key later, so a postponed one is kept by triggers, which check each
  row as it changes and not at the end of the statement. Use the tables with
  `PRAGMA foreign_keys = ON` and `PRAGMA recursive_triggers = ON`. Drop them with `foreign_keys` off,
  or a table that refers to itself runs its delete actions as it goes, and those can fail.
- **SQLite**'s `OR REPLACE` and `UPDATE OR FAIL` can leave a row that refers to nothing, so avoid them
  on tables that foreign keys link. `OR REPLACE` does that even to a native key, at least in 3.40.
  `UPDATE OR FAIL` does it if a trigger's cascade breaks a constraint.
- **SQLite** numbers any primary key whose type is written `integer`, so one that isn't an identity
  is written `int`. It holds the same values, but isn't the table's `rowid`. For a SQLite dialect
  that doesn't start from `tabledef.sqlite`, set `numbered_key`.
- **SQLite**'s shell reads a CR LF as a LF, even inside quotes. If a value of yours has one, run the
  script through a driver.
- **SQLite** has no decimals. Up to 15 digits are stored in a float, so round after arithmetic. More
  are refused, unless they're a whole number of up to 18.
- **MySQL**'s scripts assume that `NO_BACKSLASH_ESCAPES` is off, and **PostgreSQL**'s that
  `standard_conforming_strings` is on. MySQL also needs its strict mode, or it makes up a value for
  a column that's left out. Those are the defaults.
- A database's limits on a whole table, such as its number of columns or MySQL's row size, are left
  for it to report.

## What's proved, and what's tested

Proved, for every schema and dialect:
- **Order.** Each table is placed once. A foreign key that isn't postponed refers to its own table or
  an earlier one, and one that is postponed is on a cycle through another table.
- **Names.** A generated name fits the limit, and differs from each table's name and each name
  generated before it. A name that fits and is free isn't changed.
- **Types.** The type chosen for a column is one that the dialect lists, and holds every value of the
  declared type. If the dialect has the declared type, that's the one. This takes the dialect's table
  at its word, and takes a 64-bit float to hold any number of 15 digits.

Only tested:
- That the SQL text follows those three decisions, and that the removal script leaves nothing. The
  tests read the SQL for generated schemas.
- Matching foreign keys to their tables, finding a wider type when there is one, ignoring case in
  names, quoting, defaults, checks, refusals and the list of emulations.
- That only an identity is numbered, a null is refused unless the column is nullable, and a column
  that's left out gets its default. Each type is tried in a real SQLite, in and out of keys.
- The scripts in test/ run the SQL in a real SQLite, and compare the triggers with native foreign
  keys. One uses PostgreSQL too if `DATABASE_URL` names an empty database.

The MySQL dialect has never been run against a MySQL server. Only its text is tested.
