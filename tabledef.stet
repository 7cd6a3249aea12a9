// Turns typed table descriptions into ordered SQL creation, removal and upgrade scripts.

pub module

import ./alterations
import ./changes as listed
import ./checks
import ./dialect as dialects
import ./links
import ./matching { match_tables }
import ./parts { Install }
import ./problem
import ./schema
import ./scripts as output
import ./types
import ./upgrade_script { write_upgrade }
import ./validate { validate }
import ./values
import ./writer

// What you declare.
pub type Table = schema.Table
pub type Column = schema.Column
pub type Default = schema.Default
pub type Value = values.Value
pub type ForeignKey = schema.ForeignKey
pub type Action = schema.Action
pub type Condition = checks.Condition
pub type Comparison = checks.Comparison
pub type Index = schema.Index
pub type Type = types.Type
pub type Length = types.Length
pub type Precision = types.Precision

// What you list for an upgrade.
pub type Changes = listed.Changes
pub type TableRename = listed.TableRename
pub type ColumnRename = listed.ColumnRename
pub type ColumnDrop = listed.ColumnDrop

// What a database supports.
pub type Dialect = dialects.Dialect
pub type NameLimit = dialects.NameLimit
pub type CheckSupport = dialects.CheckSupport
pub type LateKeys = dialects.LateKeys
pub type NumberedKey = dialects.NumberedKey
pub type Quotes = dialects.Quotes
pub type NativeTypes = types.NativeTypes
pub type NativeDecimal = types.NativeDecimal
pub type NativeSized = types.NativeSized
pub type Alterations = alterations.Alterations
pub type IndexRemoval = alterations.IndexRemoval

pub const postgres: Dialect = dialects.postgres
pub const mysql: Dialect = dialects.mysql
pub const sqlite: Dialect = dialects.sqlite

// What you get back.
pub type Scripts = output.Scripts
pub type Script = output.Script
pub type Emulation = output.Emulation
pub type Feature = output.Feature
pub type EmulatedType = output.EmulatedType
pub type Problem = problem.Problem
pub type Reason = problem.Reason
pub type Upgrade = output.Upgrade
pub type UpgradeProblem = listed.UpgradeProblem
pub type UpgradeReason = listed.UpgradeReason
pub type Alteration = alterations.Alteration

// Returns the scripts that create and drop the tables, which may be listed in any order. It fails
// if a declaration is wrong, or the dialect can neither support nor emulate it.
pub fn generate(tables: [Table], dialect: Dialect) -> Scripts fails Problem {
  claim if succeeds { writer.is_made_and_undone(result, tables, dialect) }

  install(tables, dialect, lists_parts: false).scripts
}

// Returns the script that turns the installed tables into the wanted ones, and keeps their rows.
// Run it in a transaction, and roll that back at the first statement that fails. In SQLite, switch
// foreign keys off first.
pub fn upgrade(
  installed: [Table],
  wanted: [Table],
  dialect: Dialect,
  changes: Changes = Changes {},
) -> Upgrade fails UpgradeProblem {
  before = install(installed, dialect, lists_parts: true) catch invalid {
    fail UpgradeProblem { table: invalid.table, reason: :invalid_installed(invalid.reason) }
  }

  after = install(wanted, dialect, lists_parts: true) catch invalid {
    fail UpgradeProblem { table: invalid.table, reason: :invalid_wanted(invalid.reason) }
  }

  kept = match_tables(installed, wanted, changes)
  script = write_upgrade(before.parts, after.parts, kept, dialect)
  Upgrade { script, emulated: after.scripts.emulated }
}

fn install(tables: [Table], dialect: Dialect, lists_parts: Bool) -> Install fails Problem {
  validate(tables, dialect)
  writer.write_scripts(tables, links.resolve(tables, dialect), dialect, lists_parts)
}
