// Turns typed table descriptions into ordered SQL creation and removal scripts.

pub module

import ./checks
import ./dialect as dialects
import ./links
import ./problem
import ./schema
import ./scripts as output
import ./types
import ./validate { validate }
import ./values
import ./writer

// What you declare.
pub type Table = schema.Table
pub type Column = schema.Column
pub type Default = schema.Default
pub type Value = values.Value
pub type ForeignKey = schema.ForeignKey
pub type Action = schema.Action
pub type Condition = checks.Condition
pub type Comparison = checks.Comparison
pub type Index = schema.Index
pub type Type = types.Type
pub type Length = types.Length
pub type Precision = types.Precision

// What a database supports.
pub type Dialect = dialects.Dialect
pub type NameLimit = dialects.NameLimit
pub type CheckSupport = dialects.CheckSupport
pub type LateKeys = dialects.LateKeys
pub type NumberedKey = dialects.NumberedKey
pub type Quotes = dialects.Quotes
pub type NativeTypes = types.NativeTypes
pub type NativeDecimal = types.NativeDecimal
pub type NativeSized = types.NativeSized

pub const postgres: Dialect = dialects.postgres
pub const mysql: Dialect = dialects.mysql
pub const sqlite: Dialect = dialects.sqlite

// What you get back.
pub type Scripts = output.Scripts
pub type Script = output.Script
pub type Emulation = output.Emulation
pub type Feature = output.Feature
pub type EmulatedType = output.EmulatedType
pub type Problem = problem.Problem
pub type Reason = problem.Reason

// Returns the scripts that create and drop the tables, which may be listed in any order. It fails
// if a declaration is wrong, or the dialect can neither support nor emulate it.
pub fn generate(tables: [Table], dialect: Dialect) -> Scripts fails Problem {
  claim if succeeds { writer.is_made_and_undone(result, tables, dialect) }

  validate(tables, dialect)
  writer.write_scripts(tables, links.resolve(tables, dialect), dialect, lists_parts: false).scripts
}
