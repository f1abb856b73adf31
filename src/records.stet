// Reads the two CSV files, and refuses rows that contradict each other.
import time { Date }
import unicode
import ./money { Amount }
import ./sheet { BadRow, Columns, Row }

// One piece of equipment. An asset has had several if it has been replaced.
pub data Unit {
  line: Int,
  name: Text,
  kind: Text,
  in_service: Date,
  retired: Date?,
  replacement_cost: Amount? = none,
} where (retired else in_service) >= in_service

pub data Request { line: Int, reported: Date, fixed: Date, cost: Amount? } where reported <= fixed

pub type Asset {
  pub readonly units: List<Unit>,
  pub readonly records_from: Date?,
  pub readonly requests: List<Request> = [],
}
  claim @units.size > 0
  claim in_succession(@units)

// The units are in order of service, and two of them share at most the day of a replacement.
pub spec fn in_succession(units: [Unit]) -> Bool {
  every later in 0..units.size {
    every earlier in 0..later { follows(units[earlier], units[later]) }
  }
}

pub spec fn follows(earlier: Unit, later: Unit) -> Bool {
  earlier.in_service < later.in_service
    and if earlier.retired is some(retired) { retired <= later.in_service }
}

// An asset's rows, before they're put in order and checked against each other.
type Listing { units: List<Unit> = [], records_from: Date? = none }

// Assets by the `unicode.name_key` of their names.
pub type Register = Map<Text, Asset>

// All that the two files say.
pub data Records {
  register: Register,
  planned: List<Request>,  // These stay out of the register, so nothing takes them for breakdowns.
  ignored_in_assets: List<Text>,  // These are the headings of the columns that weren't read.
  ignored_in_requests: List<Text>,
}

pub type File = assets | requests
pub data Mistake { file: File, problem: Text }

fn Listing.add_unit(edit self, row: Row) {
  line = row.line
  name = row.text("asset")
  kind = row.text("type")
  if name.is_empty() or kind.is_empty() {
    fail BadRow { line, problem: "the asset and its type can't be blank" }
  }

  in_service = row.date("in_service")
  retired = row.optional_date("retired")
  if retired is some(last_day) and last_day < in_service {
    fail BadRow { line, problem: "{name} is retired before it's in service" }
  }

  if row.optional_date("records_from") is some(date) {
    if @records_from is some(other) and other != date {
      fail BadRow { line, problem: "another row starts the records of {name} on {other}" }
    }

    @records_from = date
  }

  replacement_cost = row.optional_amount("replacement_cost")
  @units.push(Unit { line, name, kind, in_service, retired, replacement_cost })
}

fn check_succession(earlier: Unit, later: Unit) {
  is_overlap = earlier.retired is some(retired) and later.in_service < retired
  if is_overlap or earlier.in_service == later.in_service {
    fail BadRow {
      line: later.line,
      problem: "{later.name} is already in service on {later.in_service}, by line {earlier.line}",
    }
  }
}

fn Listing.into_asset(take self) -> Asset {
  require @units.size > 0

  claim if succeeds { is_permutation(result.units, old @units) }

  Listing { units: rows, records_from } = take self
  units = rows.sorted_by(unit => unit.in_service)
  for at in 1..units.size { check_succession(units[at - 1], units[at]) }
  Asset { units, records_from }
}

// Returns the assets, with no requests yet, and the file's ignored headings.
fn read_assets(text: Str, columns: Columns) -> (Register, List<Text>) {
  var listings = Map<Text, Listing>()
  ignored = sheet.read(text, columns, row => {
    key = unicode.name_key(row.text("asset"))
    listings.get_or_insert(key, Listing {}).add_unit(row)
  })

  var register = Register()
  for key, listing in take listings { register[key] = listing.into_asset() }
  (register, ignored)
}

// An unknown asset is refused, since a mistyped name would make the real one look healthier.
fn add_request(edit register: Register, edit planned: List<Request>, row: Row) {
  // A planned visit leaves every asset as it was, and a repair is never set aside as one.
  claim if succeeds {
    if row.text("planned").equals_no_case_ascii("yes") {
      identical(register, old register)
        and planned.map(visit => visit.line) == (old planned).map(visit => visit.line) + [row.line]
    } else {
      planned == old planned
        and register.get(unicode.name_key(row.text("asset"))) is some(named)
        and named.requests.last()?.line == row.line
    }
  }

  line = row.line
  reported = row.date("date")
  fixed = row.optional_date("fixed") else reported
  name = row.text("asset")
  edit asset = register.get(unicode.name_key(name))
    else fail BadRow { line, problem: "\"{name}\" isn't in the assets file" }
  if fixed < reported {
    fail BadRow { line, problem: "it's fixed before it's reported" }
  }

  cost = row.optional_amount("cost")
  request = Request { line, reported, fixed, cost }
  if row.is_yes("planned") { planned.push(request) } else { asset.requests.push(request) }
}

// Gives each asset its repair requests. Returns the planned visits and the file's ignored headings.
fn add_requests(
  edit register: Register,
  text: Str,
  columns: Columns,
) -> (List<Request>, List<Text>) {
  var planned = List<Request>()
  ignored = sheet.read(text, columns, row => add_request(edit register, edit planned, row))
  (planned, ignored)
}

// Costs are just two more columns. If they aren't read, every amount is blank.
pub fn read(assets: Str, requests: Str, with_costs: Bool) -> Records {
  var asset_columns = Columns {
    needed: ["asset", "type", "in_service"],
    optional: ["retired", "records_from"],
  }

  var request_columns = Columns { needed: ["asset", "date"], optional: ["fixed", "planned"] }
  if with_costs {
    asset_columns.optional.push("replacement_cost")
    request_columns.needed.push("cost")
  }

  var (register, ignored_in_assets) = read_assets(assets, asset_columns) catch e {
    fail Mistake { file: :assets, problem: "{e}" }
  }

  (planned, ignored_in_requests) = add_requests(edit register, requests, request_columns) catch e {
    fail Mistake { file: :requests, problem: "{e}" }
  }

  Records { register, planned, ignored_in_assets, ignored_in_requests }
}
