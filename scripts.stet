// What the developer gets back.

import ./types { Type }

pub data Scripts {
  create: Script,
  drop: Script,
  emulated: List<Emulation>,
  // The names of the foreign keys that are added after the tables, to break cycles.
  postponed: List<Text>,
}

// Statements to run in order. They don't end in a semicolon, since some drivers refuse one.
pub data Script { statements: List<Text> }

Script is Shown {
  fn text(self) -> Text { @statements.map(statement => "{statement};\n").join("\n") }
}

pub data Emulation { table: Text, feature: Feature }

pub type Feature = column_type(EmulatedType)

pub data EmulatedType { column: Text, declared: Type, stored: Type }

Emulation is Shown {
  fn text(self) -> Text {
    match @feature {
      :column_type(it) => "{@table}.{it.column}: {it.declared} is stored as {it.stored}"
    }
  }
}
