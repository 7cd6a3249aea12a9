// proved.stet shows that what's quoted reads back. This tests that it's quoted in every place.

import codec
import random
import sql
import tabledef { Column, ForeignKey, Index, Scripts, Table, generate, mysql, postgres, sqlite }
import ./reader { disarm }
import ./trials/draw { draw_name, draw_text }

// Two tables on a cycle, which use a column's name and a text in every way that they can.
fn everywhere(names: [Text], column: Text, text: Text) -> List<Table> {
  List.filled_by(2, at => Table {
    name: names[at],
    columns: [
      Column(column, :varchar(40), default: :value(:text(text))),
      Column("long", :text, default: :value(:text(text))),
      Column("choice", :one_of([text, "x".repeat(40)])),
    ],
    primary_key: [column],
    unique_keys: [[column, "choice"]],
    foreign_keys: [ForeignKey { columns: [column], target: names[1 - at], on_delete: :cascade }],
    checks: [
      :compare(column, :not_equal, :text(text)),
      :is_in(column, [:text(text), :text(text)]),
      :compare_columns(column, :equal, column),
      :any_of([:compare_length(column, :less, 9), :negated(:is_null(column))]),
    ],
    indexes: [Index { columns: [column], descending: [column] }],
  })
}

// SQL and the hex of what's quoted, by turns.
fn pieces(scripts: Scripts, lexer: sql.Dialect) -> List<Text> {
  plain =
    (scripts.create.statements + scripts.drop.statements).map(each => disarm(each, lexer)).join(";")
  plain.split_in(ascii_set("[]'")).map(piece => piece.text())
}

test "awkward names and texts give the same SQL as harmless ones, and read back in each place" (
  seed: Int,
) {
  (dialect, lexer) =
    each((postgres, sql.Dialect.postgres), (mysql, sql.Dialect.mysql), (sqlite, sql.Dialect.sqlite))
  var rng = random.new(seed), awkward = List<Text>()
  for _ in 0..3 { awkward.push(draw_name(edit rng, awkward)) }
  awkward.push(draw_text(edit rng))
  harmless: List<Text> = ["first", "second", "column", "text"]

  expected = pieces(generate(everywhere(harmless, harmless[2], harmless[3]), dialect), lexer)
  actual = pieces(generate(everywhere(awkward, awkward[2], awkward[3]), dialect), lexer)

  expect actual.size == expected.size
  for at, piece in expected {
    if at % 2 == 0 { expect actual[at] == piece }
    if harmless.find_where(word => codec.hex(word) == piece) is some(which) {
      expect actual[at] == codec.hex(awkward[which])
    }
  }
}
