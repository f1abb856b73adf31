// Reads the two CSV files, and refuses rows that contradict each other.
import csv
import time { Date }
import unicode

// One piece of equipment. An asset has had several if it has been replaced.
pub data Unit { line: Int, name: Text, kind: Text, in_service: Date, retired: Date? }
  where (retired else in_service) >= in_service

pub data Request { line: Int, reported: Date, fixed: Date } where reported <= fixed

pub type Asset {
  pub readonly units: List<Unit>,
  pub readonly records_from: Date?,
  pub readonly requests: List<Request> = [],
}
  claim @units.size > 0
  claim in_succession(@units)

// The units are in order of service, and two of them share at most the day of a replacement.
pub spec fn in_succession(units: [Unit]) -> Bool {
  every later in 0..units.size {
    every earlier in 0..later { follows(units[earlier], units[later]) }
  }
}

pub spec fn follows(earlier: Unit, later: Unit) -> Bool {
  earlier.in_service < later.in_service
    and if earlier.retired is some(retired) { retired <= later.in_service }
}

// An asset's rows, before they're put in order and checked against each other.
type Listing { units: List<Unit> = [], records_from: Date? = none }

// Assets by the `unicode.name_key` of their names.
pub type Register = Map<Text, Asset>

pub data BadRow { line: Int, problem: Text }

BadRow is Shown {
  fn text(self) -> Text { "line {@line}: {@problem}" }
}

data AssetRow { asset: Text, kind: Text, in_service: Date, retired: Date?, records_from: Date? }
data RequestRow { asset: Text, date: Date, fixed: Date? }

AssetRow is csv.Csv { kind as "type" }
RequestRow is csv.Csv

const row_options = csv.RecordOptions {
  allow_missing: ["retired", "records_from", "fixed"],
  trim_cells: true,
}

// Spreadsheets export headings such as "In Service", and trailing rows of bare commas.
fn each_row<T: csv.Csv + Owned, E>(text: Str, needed: [Str], handle: fn(Int, T) fails E) {
  var reader = csv.named_reader(text, ',')
  reader.rename_columns(name => unicode.words(name).join("_").lower_ascii())
  for column in needed {
    if not reader.names.any(name => name == column) {
      fail BadRow { line: 1, problem: "there's no column named {column}" }
    }
  }

  while reader.next() {
    if reader.row.all(cell => cell.is_blank()) { continue }
    handle(reader.line, reader.decode<T>(row_options))
  }
}

fn Listing.add_unit(edit self, line: Int, row: AssetRow) {
  name = unicode.trim(row.asset)
  kind = unicode.trim(row.kind)
  if name.is_empty() or kind.is_empty() {
    fail BadRow { line, problem: "the asset and its type can't be blank" }
  }

  if row.retired is some(retired) and retired < row.in_service {
    fail BadRow { line, problem: "{name} is retired before it's in service" }
  }

  if row.records_from is some(date) {
    if @records_from is some(other) and other != date {
      fail BadRow { line, problem: "another row starts the records of {name} on {other}" }
    }

    @records_from = date
  }

  @units.push(Unit { line, name, kind, in_service: row.in_service, retired: row.retired })
}

fn check_succession(earlier: Unit, later: Unit) {
  is_overlap = earlier.retired is some(retired) and later.in_service < retired
  if is_overlap or earlier.in_service == later.in_service {
    fail BadRow {
      line: later.line,
      problem: "{later.name} is already in service on {later.in_service}, by line {earlier.line}",
    }
  }
}

fn Listing.into_asset(take self) -> Asset {
  require @units.size > 0

  claim if succeeds { is_permutation(result.units, old @units) }

  Listing { units: rows, records_from } = take self
  units = rows.sorted_by(unit => unit.in_service)
  for at in 1..units.size { check_succession(units[at - 1], units[at]) }
  Asset { units, records_from }
}

pub fn read_assets(text: Str) -> Register {
  var listings = Map<Text, Listing>()
  each_row(text, ["asset", "type", "in_service"], (line: Int, row: AssetRow) => {
    listings.get_or_insert(unicode.name_key(row.asset), Listing {}).add_unit(line, row)
  })

  var register = Register()
  for key, listing in take listings { register[key] = listing.into_asset() }
  register
}

// An unknown asset is refused, since a mistyped name would make the real one look healthier.
pub fn add_requests(edit register: Register, text: Str) {
  each_row(text, ["asset", "date"], (line: Int, row: RequestRow) => {
    edit asset = register.get(unicode.name_key(row.asset))
      else fail BadRow { line, problem: "\"{row.asset}\" isn't in the assets file" }
    fixed = row.fixed else row.date
    if fixed < row.date {
      fail BadRow { line, problem: "it's fixed before it's reported" }
    }

    asset.requests.push(Request { line, reported: row.date, fixed })
  })
}
