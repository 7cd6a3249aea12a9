// Tries numbers of every size in checks on each type of number.

import tabledef { Column, Condition, Table, Type, Value }
import ./exchanges { Engine, Exchange, with_tables }

pub fn trial(engine: Engine) -> List<Exchange> {
  // These are on both sides of where each type runs out of digits, and out of range.
  zeros = [0, 3, 4, 6, 7, 8, 9, 13, 14, 15, 17, 18, 37, 38, 44, 45, 307, 308, 322, 323]
  numbers = zeros.flat_map(n => ["1{"0".repeat(n)}1", "-1{"2".repeat(n)}3", "0.{"0".repeat(n)}1"])

  var exchanges = List<Exchange>()
  for type in [Type.int16, :int64, :decimal(15, 5), :float32, :float64] {
    for number in numbers {
      value = Value.decimal(number)
      either = Condition.any_of([:compare("c", :equal, value), :compare("c", :equal, :integer(2))])
      for check in [either, :is_in("c", [value, :integer(2)])] {
        exchanges.append(try_check(type, number, check, engine))
      }
    }
  }

  exchanges
}

// The check allows 2 and the number. It may only be refused if the column can't hold the number.
fn try_check(type: Type, number: Str, check: Condition, engine: Engine) -> List<Exchange> {
  with_default = Table {
    name: "t",
    columns: [Column("c", type, default: :value(:decimal(number)))],
  }

  can_hold = is_accepted(with_default, engine)
  table = Table { name: "t", columns: [Column("c", type)], checks: [check] }
  if not can_hold and not is_accepted(table, engine) { return [] }

  var work: List<Exchange> = [
    Exchange { sql: "INSERT INTO t VALUES (2)" },
    Exchange { sql: "INSERT INTO t VALUES (3)", expected: :refused(:bad_value) },
  ]

  if can_hold {
    work.push(Exchange { sql: "INSERT INTO t VALUES ({number})" })
  }

  with_tables([table], engine, work)
}

fn is_accepted(table: Table, engine: Engine) -> Bool {
  _ = tabledef.generate([table], engine.dialect()) catch _ { return false }
  true
}
