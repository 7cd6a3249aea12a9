// What a developer lists for an upgrade, and why one is refused.

import ./alterations { Alteration }
import ./problem { Reason }
import ./types { Type }

// What the two descriptions can't show. Each name but `to` is an installed one.
pub data Changes {
  renamed_tables: List<TableRename> = [],
  renamed_columns: List<ColumnRename> = [],
  dropped_tables: List<Text> = [],
  dropped_columns: List<ColumnDrop> = [],
}

pub data TableRename { from: Text, to: Text }
pub data ColumnRename { table: Text, from: Text, to: Text }
pub data ColumnDrop { table: Text, column: Text }

// A table or a column is given by its installed name, if it has one. This isn't a Problem, since
// new cases of Reason would break the programs that match on it.
pub data UpgradeProblem { table: Text, column: Text? = none, reason: UpgradeReason }

pub type UpgradeReason =
  | invalid_installed(Reason)
  | invalid_wanted(Reason)
  | not_listed
  | not_installed
  | still_wanted
  | listed_twice
  | new_name_not_wanted(Text)
  | new_name_listed_twice(Text)
  | new_name_installed(Text)
  | changed_type(Type, Type)  // The installed type, and the wanted one.
  | required_without_default
  | changed_primary_key
  | changed_identity
  | unsupported(Alteration)
  | out_of_names

UpgradeProblem is Shown {
  fn text(self) -> Text {
    column = @column else return "table {@table}: {@reason}"
    "table {@table}, column {column}: {@reason}"
  }
}

UpgradeReason is Shown {
  fn text(self) -> Text {
    match self {
      :invalid_installed(reason) => "as it's installed, {reason}"
      :invalid_wanted(reason) => "as it's wanted, {reason}"
      :not_listed => "it's no longer wanted, and isn't listed as renamed or dropped"
      :not_installed => "it's listed as renamed or dropped, but isn't installed"
      :still_wanted => "it's listed as renamed or dropped, but is still wanted"
      :listed_twice => "it's listed twice"
      :new_name_not_wanted(name) => "its new name {name} isn't wanted"
      :new_name_listed_twice(name) => "its new name {name} is listed twice"
      :new_name_installed(name) => "its new name {name} is already installed, ignoring case"
      :changed_type(installed, wanted)
        if installed.is_integer() and wanted.is_number() and not wanted.is_integer() =>
          "{wanted} can't hold every {installed} exactly"
      :changed_type(installed, wanted) => "{wanted} isn't a wider kind of {installed}"
      :required_without_default =>
        "it's new and required, so existing rows need it to have a default"
      :changed_primary_key => "an upgrade can't change a primary key"
      :changed_identity => "an upgrade can't add or remove an identity"
      :unsupported(change) => "the dialect can't {change.description}"
      :out_of_names => "{Reason.out_of_names}"
    }
  }
}
