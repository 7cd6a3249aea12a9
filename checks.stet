// Conditions on a row. They're data and not SQL, so that one check suits every dialect, and can't
// name another table.

import ./dialect { Dialect }
import ./problem { Reason }
import ./schema { Column, Table }
import ./types { Type }
import ./values { Value }

// Each Text is a column's name. As in SQL, a comparison with null doesn't fail a check.
pub type Condition =
  | compare(Text, Comparison, Value)
  | compare_columns(Text, Comparison, Text)
  | compare_length(Text, Comparison, Size)  // In characters for text, and otherwise in bytes.
  | is_in(Text, List<Value>)
  | is_null(Text)
  | negated(Condition)
  | all_of(List<Condition>)
  | any_of(List<Condition>)

pub table Comparison | sql: Str {
  equal              | "="
  not_equal          | "<>"
  less               | "<"
  at_most            | "<="
  greater            | ">"
  at_least           | ">="
}

// The columns that the condition reads, each once.
pub fn Condition.columns(self) -> List<Text> {
  names: List<Text> = match self {
    :compare(name, _, _) | :compare_length(name, _, _) | :is_in(name, _) | :is_null(name) => [name]
    :compare_columns(name, _, other) => [name, other]
    :negated(inner) => inner.columns()
    :all_of(parts) | :any_of(parts) => parts.flat_map(part => part.columns())
  }

  Set.of(names).into_list()
}

pub fn Condition.validate(self, table: Table) fails Reason {
  match self {
    :compare(name, _, value) => validate_values(table.column(name), [value], :float64)
    :is_in(name, values) => {
      column = table.column(name)
      validate_values(column, values, column.type)
    }
    :compare_columns(name, _, other) => {
      if not are_comparable(table.column(name).type, table.column(other).type) {
        fail :mismatched_columns(name, other)
      }
    }
    :compare_length(name, _, _) => {
      type = table.column(name).type
      if not type.is_text() and not type.is_binary() { fail :invalid_check(name) }
    }
    :is_null(name) => _ = table.column(name)
    :negated(inner) => inner.validate(table)
    :all_of(parts) | :any_of(parts) => {
      if parts.is_empty() { fail :empty_check }
      for part in parts { part.validate(table) }
    }
  }
}

// If the column is a float, PostgreSQL converts the values to `float_type`. It refuses every row if
// one of them is out of range.
fn validate_values(column: Column, values: [Value], float_type: Type) fails Reason {
  if values.is_empty() { fail :empty_check }
  for value in values {
    is_valid = if column.type.is_float() {
      value.fits(float_type)
    } else {
      value.suits(column.type)
    }

    if not is_valid { fail :invalid_check(column.name) }
  }
}

fn are_comparable(a: Type, b: Type) -> Bool {
  a == b
    or (a.is_number() and b.is_number())
    or (a.is_text() and b.is_text())
    or (a.is_binary() and b.is_binary())
}

// The SQL for a valid condition, or none if the dialect can't check it.
pub fn Condition.sql(self, table: Table, dialect: Dialect) -> Text? fails Reason {
  match dialect.checks {
    :all_columns => {}
    :plain_columns => {
      if @columns().any(name => table.is_automatic(table.column(name))) { return none }
    }
    :unsupported => return none
  }

  @expression(table, dialect)
}

fn Condition.expression(self, table: Table, dialect: Dialect) -> Text? fails Reason {
  match self {
    :compare(name, how, value) => {
      column = table.column(name)
      comparison(column, how, operand(value, column, dialect), dialect)
    }
    :compare_columns(name, how, other) =>
      comparison(table.column(name), how, dialect.quote_name(other), dialect)
    :compare_length(name, how, length) => {
      is_text = table.column(name).type.is_text()
      function = if is_text { try dialect.char_length } else { try dialect.byte_length }
      "{function}({dialect.quote_name(name)}) {how.sql} {length}"
    }
    :is_in(name, values) => {
      column = table.column(name)
      operands = values.map(value => operand(value, column, dialect))
      "{dialect.quote_name(name)} IN ({operands.join(", ")})"
    }
    :is_null(name) => "{dialect.quote_name(name)} IS NULL"
    :negated(inner) => "NOT ({try inner.expression(table, dialect)})"
    :all_of(parts) => joined(parts, " AND ", table, dialect)
    :any_of(parts) => joined(parts, " OR ", table, dialect)
  }
}

fn comparison(column: Column, how: Comparison, other: Str, dialect: Dialect) -> Text {
  var sql = "{dialect.quote_name(column.name)} {how.sql} {other}"
  orders_text = column.type.is_text() and how is not :equal | :not_equal
  if orders_text and dialect.code_point_order is some(words) { sql.add(" {words}") }
  sql
}

// A float rounds what it stores, so the value is rounded in the same way. Otherwise a check for at
// most 0.1 would refuse 0.1, since a 32-bit float is compared in 64 bits. And SQLite compares a
// float with an integer exactly.
fn operand(value: Value, column: Column, dialect: Dialect) -> Text {
  literal = dialect.literal(value)
  is_single = column.type is :float32 and dialect.types.float32 is not none and value.fits(:float32)
  if is_single and literal.to_f32() is some(rounded) { return "{F64(rounded)}" }
  if column.type.is_float() and literal.to_int() is some(whole) { return F64(whole).to_fixed(0) }
  literal
}

// A part with the same connective gets no parentheses, since SQLite can only nest about 30.
fn joined(parts: [Condition], between: Str, table: Table, dialect: Dialect) -> Text? fails Reason {
  var texts = List<Text>()
  for part in parts {
    text = try part.expression(table, dialect)
    is_mixed =
      (part is :all_of(_) and between != " AND ") or (part is :any_of(_) and between != " OR ")
    texts.push(if is_mixed { "({text})" } else { text })
  }

  texts.join(between)
}

// The condition that holds a column to its declared type when it's stored in a wider one. It's none
// for the types whose values no condition can describe.
pub fn type_limit(column: Column) -> Condition? {
  name = column.name
  match column.type {
    :boolean => :is_in(name, [:boolean(false), :boolean(true)])
    :int16 => between(name, i16.min_value(), i16.max_value())
    :int32 => between(name, i32.min_value(), i32.max_value())
    :int64 => between(name, Int.min_value(), Int.max_value())
    :decimal(precision, scale) => {
      bound = "1" + "0".repeat(precision - scale)
      :all_of([
        :compare(name, :greater, :decimal("-{bound}")),
        :compare(name, :less, :decimal(bound)),
      ])
    }
    :varchar(length) | :varbinary(length) => :compare_length(name, :at_most, length)
    :one_of(choices) => :is_in(name, choices.map(choice => Value.text(choice)))
    :float32 | :float64 | :text | :blob | :date | :timestamp | :uuid => none
  }
}

fn between(name: Str, low: Int, high: Int) -> Condition {
  :all_of([:compare(name, :at_least, :integer(low)), :compare(name, :at_most, :integer(high))])
}
