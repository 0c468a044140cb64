import ./helpers { example_tables, example_with, tables_with_hexa }

fn undated(vaccines: [Name]) -> List<Entry> {
  vaccines.map(vaccine => Entry { vaccine, day: none })
}

fn shown(tables: Tables, on_card: [Name] = []) -> Text {
  all_in(tables, undated(on_card)).map(group => group.keys().join(" ")).join(" | ")
}

const example_groups: Str = "BCG | POLIO-BIRTH | POLIO | DTP HEPB HIB | ROTA | MEASLES RUBELLA YF"

test "series that share an offered vaccine or a spacing rule are one group" {
  expect shown(example_tables()) == example_groups
}

test "a vaccine that isn't offered joins its series only if it's on the card" {
  expect shown(tables_with_hexa(), ["PENTA", "OPV"]) == example_groups
  expect shown(tables_with_hexa(), ["HEXA"])
    == "BCG | POLIO-BIRTH | POLIO DTP HEPB HIB | ROTA | MEASLES RUBELLA YF"
}

test "series are joined through others, and stay in the tables' order" {
  expect shown(example_with(`["BCG"]`, `["YF", "BCG"]`))
    == "BCG MEASLES RUBELLA YF | POLIO-BIRTH | POLIO | DTP HEPB HIB | ROTA"
}

test "a share has just the vaccines and the entries of its own series" {
  entries = undated(["PENTA", "OPV", "BCG", "OPV"])
  share = Share(tables_with_hexa(), entries, Set.of(["ROTA", "POLIO"]))
  expect share.tables.series.keys() == ["POLIO", "ROTA"]
  expect share.tables.vaccines.map(vaccine => vaccine.name) == ["OPV", "ROTA"]
  expect share.entries == undated(["OPV", "OPV"])
}
