// No name or text can break out of its quotes. Whatever it holds, a database reads it back as
// itself, and then goes on with the SQL that follows it.
//
// These are for a dialect whose closing quote is one byte, as all the built-in ones' are.

part proofs/quoting

import ./dialect { Dialect, Quotes }

pub proof fn a_name_reads_back(dialect: Dialect, name: Str, rest: [u8]) {
  require dialect.name_quotes.close.size == 1, rest.first() != dialect.name_quotes.close[0]

  claim reads_as(
    dialect.quote_name(name).bytes + rest,
    dialect.name_quotes,
    false,
    name.bytes,
    rest,
  )

  close = dialect.name_quotes.close[0]
  replacing_doubles(name.bytes, close)
  doubling_reads_back(name.bytes, close, rest)
}

pub proof fn a_text_reads_back(dialect: Dialect, text: Str, rest: [u8]) {
  require dialect.text_quotes.close.size == 1, rest.first() != dialect.text_quotes.close[0]
  require dialect.text_quotes.close[0] != '\\'

  claim reads_as(
    dialect.quote_text(text).bytes + rest,
    dialect.text_quotes,
    dialect.has_backslash_escapes,
    text.bytes,
    rest,
  )

  close = dialect.text_quotes.close[0]
  replacing_doubles(text.bytes, close)
  doubling_reads_back(text.bytes, close, rest)
  replacing_doubles(text.bytes, '\\')
  replacing_doubles(doubled(text.bytes, '\\'), close)
  escaping_reads_back(text.bytes, close, rest)
}

pub spec fn reads_as(
  sql: [u8],
  quotes: Quotes,
  has_escapes: Bool,
  content: [u8],
  rest: [u8],
) -> Bool {
  quotes.close.size == 1
    and quotes.open.bytes.is_prefix_of(sql)
    and read_to_close(sql[quotes.open.size..], quotes.close[0], has_escapes)
      == Reading { content, rest }
}

spec data Reading { content: List<u8>, rest: List<u8> }

// How a database reads on from an opening quote. A doubled quote or backslash stands for one. It's
// none if the quote is never closed, or a backslash would change the next character.
spec fn read_to_close(sql: [u8], close: u8, has_escapes: Bool) -> Reading? {
  decreases sql.size

  first = try sql.first()
  is_special = first == close or (has_escapes and first == '\\')
  if is_special and sql.get(1) != first {
    return if first == close { Reading { content: [], rest: sql[1..] } } else { none }
  }

  after = try read_to_close(sql[if is_special { 2 } else { 1 }..], close, has_escapes)
  Reading { content: [first] + after.content, rest: after.rest }
}
