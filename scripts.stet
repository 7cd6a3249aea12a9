// What the developer gets back.

import ./schema { ForeignKey }
import ./types { Type }

pub data Scripts {
  create: Script,
  drop: Script,
  emulated: List<Emulation>,
  // The names of the foreign keys that are added after the tables, to break cycles.
  postponed: List<Text>,
}

// `emulated` is for all of the wanted tables, as a fresh install would list it.
pub data Upgrade { script: Script, emulated: List<Emulation> }

// Statements to run in order. They don't end in a semicolon, since some drivers refuse one.
pub data Script { statements: List<Text> }

Script is Shown {
  fn text(self) -> Text { @statements.map(statement => "{statement};\n").join("\n") }
}

pub data Emulation { table: Text, feature: Feature }

pub type Feature = column_type(EmulatedType) | foreign_key(ForeignKey)

// `is_checked` says whether a constraint keeps the column to its declared range, length or choices.
pub data EmulatedType { column: Text, declared: Type, stored: Type, is_checked: Bool }

Emulation is Shown {
  fn text(self) -> Text {
    match @feature {
      :column_type(it) => {
        check = if it.is_checked { "with a check" } else { "unchecked" }
        "{@table}.{it.column}: {it.declared} is stored as {it.stored}, {check}"
      }
      :foreign_key(key) =>
        "{@table}.{key.columns.join(", ")}: the foreign key to {key.target} is kept by triggers"
    }
  }
}
