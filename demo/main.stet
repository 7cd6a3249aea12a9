// Prints a shop's scripts for the dialect that's named: postgres, mysql or sqlite.

import tabledef
import ./shop

fn main() -> u8 {
  dialect = match Env.args() {
    ["postgres"] => tabledef.postgres
    ["mysql"] => tabledef.mysql
    ["sqlite"] => tabledef.sqlite
    else => {
      Log.line("name one dialect: postgres, mysql or sqlite")
      return 2
    }
  }

  scripts = tabledef.generate(shop.tables, dialect)
  for emulation in scripts.emulated { Console.print("-- Emulated: {emulation}") }
  Console.print("\n-- To create:\n{scripts.create}\n-- To drop:\n{scripts.drop}")
  0
}
