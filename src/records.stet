// Reads the two CSV files, and refuses rows that contradict each other.
import time { Date }
import unicode
import ./money { Amount }
import ./sheet { BadRow, Columns, Row }

pub fn asset_columns(with_costs: Bool) -> Columns {
  var optional: List<Text> = ["retired", "records_from"]
  if with_costs { optional.push("replacement_cost") }
  Columns { needed: ["asset", "type", "in_service"], optional }
}

pub fn request_columns(with_costs: Bool) -> Columns {
  var needed: List<Text> = ["asset", "date"]
  if with_costs { needed.push("cost") }
  Columns { needed, optional: ["fixed", "planned"] }
}

// One piece of equipment. An asset has had several if it has been replaced.
pub data Unit {
  line: Int,
  name: Text,
  kind: Text,
  in_service: Date,
  retired: Date?,
  replacement_cost: Amount? = none,
} where (retired else in_service) >= in_service

pub data Request { line: Int, reported: Date, fixed: Date, cost: Amount? } where reported <= fixed

pub type Asset {
  pub readonly units: List<Unit>,
  pub readonly records_from: Date?,
  pub readonly requests: List<Request> = [],
}
  claim @units.size > 0
  claim in_succession(@units)

// The units are in order of service, and two of them share at most the day of a replacement.
pub spec fn in_succession(units: [Unit]) -> Bool {
  every later in 0..units.size {
    every earlier in 0..later { follows(units[earlier], units[later]) }
  }
}

pub spec fn follows(earlier: Unit, later: Unit) -> Bool {
  earlier.in_service < later.in_service
    and if earlier.retired is some(retired) { retired <= later.in_service }
}

// An asset's rows, before they're put in order and checked against each other.
type Listing { units: List<Unit> = [], records_from: Date? = none }

// Assets by the `unicode.name_key` of their names.
pub type Register = Map<Text, Asset>

fn Listing.add_unit(edit self, row: Row, with_costs: Bool) {
  line = row.line
  name = row.text("asset")
  kind = row.text("type")
  if name.is_empty() or kind.is_empty() {
    fail BadRow { line, problem: "the asset and its type can't be blank" }
  }

  in_service = row.date("in_service")
  retired = row.optional_date("retired")
  if retired is some(last_day) and last_day < in_service {
    fail BadRow { line, problem: "{name} is retired before it's in service" }
  }

  if row.optional_date("records_from") is some(date) {
    if @records_from is some(other) and other != date {
      fail BadRow { line, problem: "another row starts the records of {name} on {other}" }
    }

    @records_from = date
  }

  replacement_cost = if with_costs { row.optional_amount("replacement_cost") } else { none }
  @units.push(Unit { line, name, kind, in_service, retired, replacement_cost })
}

fn check_succession(earlier: Unit, later: Unit) {
  is_overlap = earlier.retired is some(retired) and later.in_service < retired
  if is_overlap or earlier.in_service == later.in_service {
    fail BadRow {
      line: later.line,
      problem: "{later.name} is already in service on {later.in_service}, by line {earlier.line}",
    }
  }
}

fn Listing.into_asset(take self) -> Asset {
  require @units.size > 0

  claim if succeeds { is_permutation(result.units, old @units) }

  Listing { units: rows, records_from } = take self
  units = rows.sorted_by(unit => unit.in_service)
  for at in 1..units.size { check_succession(units[at - 1], units[at]) }
  Asset { units, records_from }
}

pub fn read_assets(text: Str, with_costs: Bool = false) -> Register {
  var listings = Map<Text, Listing>()
  sheet.each_row(text, asset_columns(with_costs), row => {
    key = unicode.name_key(row.text("asset"))
    listings.get_or_insert(key, Listing {}).add_unit(row, with_costs)
  })

  var register = Register()
  for key, listing in take listings { register[key] = listing.into_asset() }
  register
}

// An unknown asset is refused, since a mistyped name would make the real one look healthier.
fn add_request(edit register: Register, edit planned: List<Request>, row: Row, with_costs: Bool) {
  // A planned visit leaves every asset as it was, and a repair is never set aside as one.
  claim if succeeds {
    if row.text("planned").equals_no_case_ascii("yes") {
      identical(register, old register)
        and planned.map(visit => visit.line) == (old planned).map(visit => visit.line) + [row.line]
    } else {
      planned == old planned
        and register.get(unicode.name_key(row.text("asset"))) is some(named)
        and named.requests.last()?.line == row.line
    }
  }

  line = row.line
  reported = row.date("date")
  fixed = row.optional_date("fixed") else reported
  name = row.text("asset")
  edit asset = register.get(unicode.name_key(name))
    else fail BadRow { line, problem: "\"{name}\" isn't in the assets file" }
  if fixed < reported {
    fail BadRow { line, problem: "it's fixed before it's reported" }
  }

  cost = if with_costs { row.optional_amount("cost") } else { none }
  request = Request { line, reported, fixed, cost }
  if row.is_yes("planned") { planned.push(request) } else { asset.requests.push(request) }
}

// Gives each asset its repair requests. Returns the planned visits, which stay out of the register
// so that nothing can take them for breakdowns.
pub fn add_requests(edit register: Register, text: Str, with_costs: Bool = false) -> List<Request> {
  var planned = List<Request>()
  sheet.each_row(text, request_columns(with_costs), row => {
    add_request(edit register, edit planned, row, with_costs)
  })

  planned
}
