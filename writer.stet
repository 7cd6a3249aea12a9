// Writes the statements for tables that have passed `validate`.

import ./checks { type_limit }
import ./columns { column_definition, roomier_type }
import ./dialect { Dialect }
import ./links { Link, are_resolved, can_come_back, depends_on, numbers_stand_for_names }
import ./names { Names }
import ./order { Order, creation_order }
import ./parts { Install, Kind, PartList }
import ./problem { Problem, Reason }
import ./schema { Column, ForeignKey, Index, Table }
import ./scripts { EmulatedType, Emulation, Script, Scripts }
import ./statements { Object, Statements, makes, removes }
import ./triggers { Trigger, foreign_key_triggers, recheck_triggers }

type Writer {
  dialect: read Dialect,
  names: Names,
  statements: Statements,
  emulated: List<Emulation> = [],
  postponed: List<Text> = [],
  parts: PartList,
  tables: ProofOnly<List<Table>>,
}
  // So an invented name fits the dialect's limit, and isn't that of any table, even a later one.
  claim @names.limit == @dialect.max_name_bytes
  claim every table in @tables { @names.has(table.name) }

// `links` has each table's foreign keys.
pub fn write_scripts(
  tables: [Table],
  links: [List<Link>],
  dialect: Dialect,
  lists_parts: Bool,
) -> Install fails Problem {
  proved require are_resolved(links, tables)

  claim if succeeds { is_made_and_undone(result.scripts, tables, dialect) }

  // A key is postponed only if it's on a cycle.
  claim before Writer.add_late_key(_, child, key) { depends_on(tables, key.target, child.name) }

  // All names come from the writer's pool.
  claim Names.new.calls.size <= 1

  targets = links.map(list => list.map(link => link.target))
  order = creation_order(targets)
  names = Names(dialect.max_name_bytes, tables.map(table => copy table.name))
  var writer = Writer {
    dialect,
    names,
    statements: Statements(dialect),
    parts: PartList(lists_parts),
    tables: proof_only(tables),
  }

  for position, at in order.tables {
    invariant every earlier in 0..position {
      writer.statements.has_table(tables[order.tables[earlier]].name)
    }

    table = tables[at]
    keys = links[at].filter_map(link => {
      if order.is_postponed(at, link.target) { return none }
      copy link.key
    })

    writer.add_table(table, keys) catch reason { fail Problem { table: table.name, reason } }
  }

  for at in order.tables {
    invariant writer.has_tables(tables)

    table = tables[at]
    for link in links[at] {
      if not order.is_postponed(at, link.target) { continue }
      proof numbers_stand_for_names(tables, links, targets, link.target, at)
      writer.add_late_key(table, link.key) catch reason {
        fail Problem { table: table.name, reason }
      }
    }
  }

  if dialect.late_keys == :sqlite_triggers { writer.add_rechecks(tables, links, order) }

  scripts = Scripts {
    create: Script { statements: writer.statements.create },
    drop: Script { statements: writer.statements.drop.reversed() },
    emulated: writer.emulated,
    postponed: writer.postponed,
  }

  Install { scripts, parts: writer.parts.all }
}

// Whether the creation script makes each table, and the removal script drops just what was made,
// last first.
pub spec fn is_made_and_undone(scripts: Scripts, tables: [Table], dialect: Dialect) -> Bool {
  any made: Made {
    makes(scripts.create.statements, made.objects, dialect)
      and removes(scripts.drop.statements.reversed(), made.objects, dialect)
      and every table in tables { made.objects.has(Object.table(table.name)) }
  }
}

spec fn Writer.has_tables(self, tables: [Table]) -> Bool {
  every table in tables { @statements.has_table(table.name) }
}

spec data Made { objects: List<Object> }

fn Writer.add_table(edit self, table: Table, foreign_keys: [ForeignKey]) fails Reason {
  proved require every key in foreign_keys {
    key.target == table.name or @statements.has_table(key.target)
  }

  claim if succeeds { @statements.has_table(table.name) }
  claim (old @statements.objects).is_prefix_of(@statements.objects)

  var lines = List<Text>()
  for column in table.columns {
    var line = column_definition(table, column, @dialect)
    if @reserve_sequence(table, column) is some(option) { line.add(" {option}") }
    lines.push(line)
  }

  if not table.primary_key.is_empty() {
    name = @invent_name("pk", table, [])
    key = "PRIMARY KEY ({@dialect.quote_names(table.primary_key)})"
    lines.push(@add_constraint(table, name, :primary_key, table.primary_key, key))
  }

  for columns in table.unique_keys {
    name = @invent_name("uq", table, columns)
    key = "UNIQUE ({@dialect.quote_names(columns)})"
    lines.push(@add_constraint(table, name, :unique_key, columns, key))
  }

  for key in foreign_keys {
    name = @invent_name("fk", table, key.columns)
    lines.push(@add_constraint(table, name, :foreign_key(key), key.columns, @foreign_key(key)))
  }

  for condition in table.checks {
    columns = condition.columns()
    test = condition.sql(table, @dialect) else fail :unsupported_check(columns)
    name = @invent_name("ck", table, columns)
    lines.push(@add_constraint(table, name, :check, columns, "CHECK ({test})"))
  }

  for column in table.columns {
    if @emulate_type(table, column) is some(constraint) { lines.push(constraint) }
  }

  var definition = "(\n  {lines.join(",\n  ")}\n)"
  if @dialect.table_options is some(options) { definition.add(" {options}") }
  @statements.add_table(table.name, definition)
  @parts.add(table.name, table.name, :table, definition: definition)

  for index in table.indexes { @add_index(table, index) }
}

// A constraint has no statement of its own, so this returns its line of the CREATE TABLE.
fn Writer.add_constraint(
  edit self,
  table: Table,
  name: Str,
  take kind: Kind,
  columns: [Text],
  definition: Str,
) -> Text {
  @parts.add(table.name, name, kind, columns, definition, is_inside: true)
  "CONSTRAINT {@dialect.quote_name(name)} {definition}"
}

// If the column has a sequence, this takes a name for it. It returns the option that sets that
// name, unless it's the one that the database would choose.
fn Writer.reserve_sequence(edit self, table: Table, column: Column) -> Text? fails Reason {
  if column.default != :identity { return none }
  words = try @dialect.name_sequence

  usual = "{table.name}_{column.name}_seq"
  name = @names.invent(usual) else fail :out_of_names
  @parts.add(table.name, name, :sequence, is_inside: true)
  if name == usual { none } else { "({words} {@dialect.quote_name(name)})" }
}

// If the column has more room than it declares, this lists it as emulated, and returns the
// constraint that holds it to its own type, where the dialect can make one.
fn Writer.emulate_type(edit self, table: Table, column: Column) -> Text? fails Reason {
  roomier = try roomier_type(column, @dialect)
  test = if type_limit(column) is some(limit) { limit.sql(table, @dialect) } else { none }
  emulated = EmulatedType {
    column: column.name,
    declared: column.type,
    stored: roomier,
    is_checked: test is not none,
  }

  @emulated.push(Emulation { table: table.name, feature: :column_type(emulated) })

  sql = try test
  columns = [column.name]
  name = @invent_name("ty", table, columns)
  @add_constraint(table, name, :check, columns, "CHECK ({sql})")
}

fn Writer.foreign_key(self, key: ForeignKey) -> Text {
  target = "{@dialect.quote_name(key.target)} ({@dialect.quote_names(key.target_columns)})"
  var sql = "FOREIGN KEY ({@dialect.quote_names(key.columns)}) REFERENCES {target}"
  if key.on_delete != :no_action { sql.add(" ON DELETE {key.on_delete.sql}") }
  if key.on_update != :no_action { sql.add(" ON UPDATE {key.on_update.sql}") }
  sql
}

fn Writer.add_late_key(edit self, table: Table, key: ForeignKey) fails Reason {
  proved require @statements.has_table(table.name), @statements.has_table(key.target)
  claim (old @statements.objects).is_prefix_of(@statements.objects)

  name = @invent_name("fk", table, key.columns)
  match @dialect.late_keys {
    :alter_table => {
      definition = @foreign_key(key)
      @statements.add_late_key(name, table.name, definition)
      @parts.add(table.name, name, :foreign_key(key), key.columns, definition)
    }
    :sqlite_triggers => @emulate_key(table, key, name)
    :unsupported => fail :unbreakable_cycle(key.target)
  }

  @postponed.push(name)
}

fn Writer.emulate_key(edit self, table: Table, key: ForeignKey, key_name: Str) fails Reason {
  proved require @statements.has_table(table.name), @statements.has_table(key.target)

  @parts.add(table.name, key_name, :emulated_key(key), key.columns)

  for trigger in foreign_key_triggers(table.name, key, key_name, @dialect) {
    @add_trigger(table, key, trigger)
  }

  @emulated.push(Emulation { table: table.name, feature: :foreign_key(key) })
}

// If an UPDATE or an upsert could set off the ON UPDATE SET NULL of its own table's native key,
// SQLite may take the statement for that action, and not check the key. So triggers check it too.
fn Writer.add_rechecks(edit self, tables: [Table], links: [List<Link>], order: Order)
    fails Problem {
  proved require are_resolved(links, tables), @has_tables(tables)
  claim (old @statements.objects).is_prefix_of(@statements.objects)

  for at in order.tables {
    invariant @has_tables(tables)

    table = tables[at]
    for link in links[at] {
      if order.is_postponed(at, link.target) or link.key.on_update != :set_null { continue }
      if not can_come_back(links, order, at, link) { continue }
      @recheck_key(table, link.key) catch reason { fail Problem { table: table.name, reason } }
    }
  }
}

fn Writer.recheck_key(edit self, table: Table, key: ForeignKey) fails Reason {
  proved require @statements.has_table(table.name), @statements.has_table(key.target)

  for trigger in recheck_triggers(table.name, key, @dialect) { @add_trigger(table, key, trigger) }
}

fn Writer.add_trigger(edit self, table: Table, key: ForeignKey, trigger: Trigger) fails Reason {
  proved require @statements.has_table(table.name), @statements.has_table(key.target)

  name = @invent_name("tr", table, key.columns + [trigger.purpose])
  @statements.add_trigger(name, trigger.definition)
  @parts.add(table.name, name, :trigger(key.target), key.columns, trigger.definition)
}

fn Writer.add_index(edit self, table: Table, index: Index) fails Reason {
  proved require @statements.has_table(table.name)

  name = @invent_name("ix", table, index.columns)
  columns = index.columns.map(column => {
    @dialect.quote_name(column) + if index.descending.has(column) { " DESC" } else { "" }
  })

  definition = "({columns.join(", ")})"
  @statements.add_index(name, table.name, definition)
  @parts.add(table.name, name, :index, index.columns, definition)
}

fn Writer.invent_name(edit self, prefix: Str, table: Table, columns: [Text]) -> Text fails Reason {
  var wanted = "{prefix}_{table.name}"
  for column in columns { wanted.add("_{column}") }
  @names.invent(wanted) else fail :out_of_names
}
