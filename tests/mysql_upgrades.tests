// No MySQL server has been at hand, so its upgrades are run on a model of one.

import random
import tabledef { Dialect, Table, generate, mysql, upgrade }
import ../demo/shop
import ./mysql_model { Server }
import ./trials/drawn_upgrades
import ./trials/lookup { column_named }
import ./trials/releases
import ./trials/shops { shop_with }
import ./trials/upgrades { Trial }

fn installed(tables: [Table], dialect: Dialect) -> Server {
  var server = Server {}
  for statement in generate(tables, dialect).create.statements { server.run(statement) }
  server
}

fn expect_as_fresh(trial: Trial, dialect: Dialect) {
  var server = installed(trial.installed, dialect)
  for statement in upgrade(
    trial.installed, trial.wanted, dialect, trial.changes,
  ).script.statements {
    server.run(statement)
  }

  expect server == installed(trial.wanted, dialect)
}

test "each release is as a fresh install would be" {
  for trial in releases.trials(:postgres) { expect_as_fresh(trial, mysql) }
}

test "a drawn upgrade is as a fresh install would be, whatever the limit on names" {
  set_time_limit(120s)
  limit = each(8, 20, 63)
  var rng = random.stream(7, limit)
  for _ in 0..150 {
    expect_as_fresh(drawn_upgrades.trial(edit rng, none, limit), Dialect {
      ..mysql,
      max_name_bytes: limit,
    })
  }
}

test "a column is redefined while its foreign key is away, and the key's own index is replaced" {
  wanted = shop_with(
    "addresses",
    (edit table) => column_named(edit table, "customer_id").is_nullable = true,
  )
  expect upgrade(shop.tables, wanted, mysql).script.statements == [
    "CREATE INDEX `tmp_fk_addresses_customer_id` ON `addresses` (`customer_id`)",
    "ALTER TABLE `addresses` DROP FOREIGN KEY `fk_addresses_customer_id`",
    "DROP INDEX `tmp_fk_addresses_customer_id` ON `addresses`",
    "ALTER TABLE `addresses` MODIFY COLUMN `customer_id` bigint",
    "ALTER TABLE `addresses` ADD CONSTRAINT `fk_addresses_customer_id` FOREIGN KEY (`customer_id`) REFERENCES `customers` (`id`) ON DELETE CASCADE",
  ]
}
