const heading = "asset,type,in_service,retired,records_from\n"

fn register_of(assets: Str, requests: Str = "asset,date\n", with_costs: Bool = false) -> Register {
  read(assets, requests, with_costs).register
}

fn problem(assets: Str, requests: Str = "asset,date\n", with_costs: Bool = false) -> Text {
  _ = read(assets, requests, with_costs) catch mistake { return mistake.problem }
  "no problem"
}

test "a spreadsheet's export is read, and an asset's units are put in order" {
  register = register_of(
    "\u{feff}Type, Asset ,In Service,Notes\r\npump,P1,2024-05-01,\"new, quiet\"\r\n"
      + "Pump, p1 , 2015-01-01 ,\r\n,,,\r\n",
    "Date,Asset,Fixed\n2020-02-29,P1,\n2021-01-01,p1,2021-01-09\n",
  )
  expect register.keys() == ["p1"]
  asset = register.values()[0]
  expect asset.units.map(unit => "{unit.name} {unit.in_service}")
    == ["p1 2015-01-01", "P1 2024-05-01"]
  expect asset.requests.map(request => "{request.line} {request.reported} {request.fixed}")
    == ["2 2020-02-29 2020-02-29", "3 2021-01-01 2021-01-09"]
}

test "names and types match whatever their case or the spaces around them, in any alphabet" {
  register = register_of(
    heading + "\u{a0}Écluse 1,pump\u{a0},2020-01-01,,\n",
    "asset,date\nÉCLUSE 1\u{a0},2021-01-01\n",
  )
  [asset] = register.values() else panic("there's one asset")
  expect asset.units.map(unit => "{unit.name}/{unit.kind}") == ["Écluse 1/pump"]
  expect asset.requests.size == 1
}

test "a no-break space beside a heading doesn't hide its column" {
  register = register_of("asset,type,in_service,Retired\u{a0}\nP1,pump,2020-01-01,2021-01-01\n")
  expect register.values()[0].units[0].retired == Date.of(2021, 1, 1)
}

test "a start of the records on any of an asset's rows applies to all of them" {
  (first, second) = each(("2015-01-01", ""), ("", "2015-01-01"), ("2015-01-01", "2015-01-01"))
  register = register_of(heading + "B1,boiler,2010-01-01,,{first}\nB1,boiler,2020-01-01,,{second}")
  expect register.values().map(asset => asset.records_from) == [Date.of(2015, 1, 1)]
}

test "assets that contradict each other are refused" {
  expect problem(heading + "B1,boiler,2020-01-01,2019-12-31,\n")
    == "line 2: B1 is retired before it's in service"
  expect problem(heading + "B1,boiler,2020-01-01,,\nB1,boiler,2020-01-01,,\n")
    == "line 3: B1 is already in service on 2020-01-01, by line 2"
  expect problem(heading + "B1,boiler,2020-01-01,,\nB1,boiler,2010-01-01,2020-01-02,\n")
    == "line 2: B1 is already in service on 2020-01-01, by line 3"
  expect problem(heading + "B1,boiler,2020-01-01,,\nB1,boiler,2010-01-01,2020-01-01,\n")
    == "no problem"
  expect problem(heading + "B1,boiler,2010-01-01,,2015-01-01\nB1,boiler,2020-01-01,,2016-01-01\n")
    == "line 3: another row starts the records of B1 on 2015-01-01"
}

test "a missing column, a blank name or a bad date is refused" {
  expect problem("asset,in_service\n") == "line 1: there's no column named type"
  expect problem("") == "line 1: there's no column named asset"
  expect problem(heading + " ,boiler,2020-01-01,,\n")
    == "line 2: the asset and its type can't be blank"
  expect problem(heading + "B1,,2020-01-01,,\n") == "line 2: the asset and its type can't be blank"
  expect problem(heading + "B1,boiler,2021-02-29,,\n")
    == "in_service: must be a date, such as 2026-01-02, on line 2"
}

test "a request has to name a known asset, and be fixed after it's reported" {
  assets = heading + "B1,boiler,2020-01-01,,\n"
  expect problem(assets, "asset,date\nB1,2021-01-01\nB2,2021-01-01\n")
    == "line 3: \"B2\" isn't in the assets file"
  expect problem(assets, "asset,date,fixed\nB1,2021-01-02,2021-01-01\n")
    == "line 2: it's fixed before it's reported"
}

test "any space between a heading's words stands for its underscore" {
  space = each(" ", "  ", "\u{a0}", "\n", " \r\n")
  register =
    register_of("asset,type,in_service,\"Records{space}From\"\nB1,boiler,2006-01-01,2024-01-01\n")
  expect register.values()[0].records_from == Date.of(2024, 1, 1)
}

test "other columns are ignored even if they share a heading" {
  others = each("Name,Name", "Notes,notes", " , ")
  assets = "asset,type,in_service,{others}\nB1,boiler,2020-01-01,a,b\n"
  expect problem(assets, "{others},asset,date\na,b,B1,2021-01-01\n") == "no problem"
}

test "a column that's read can't be there twice, and a row has a cell for each heading" {
  twice = "two columns have the same name, on line 1"
  expect problem("asset,type,in_service,In Service\n") == twice
  expect problem("asset,type,in_service,retired,retired\n") == twice
  expect problem(heading, "asset,date,Fixed,fixed\n") == twice
  expect problem(heading + each("B1,boiler,2020-01-01,\n", "B1,boiler,2020-01-01,,,\n"))
    == "a row has a different number of cells than the header, on line 2"
}

// A line with these cells, each in quotes.
fn quoted(cells: [Text]) -> Text {
  cells.map(cell => "\"{cell.replace("\"", "\"\"")}\"").join(",") + "\n"
}

test "other columns change nothing, wherever they are and whatever they hold" (
  others: List<(u8, Text, Text)>,
) {
  var titles: List<Text> = ["asset", "type", "in_service", "retired"]
  var cells: List<Text> = ["B1", "boiler", "2020-01-01", "2021-01-01"]
  plain = register_of(quoted(titles) + quoted(cells)).values()[0].units[0]
  for (place, title, cell) in others {
    at = Int(place) % (titles.size + 1)
    titles.insert(at, "other {title}")
    cells.insert(at, cell)
  }

  // A heading may have line breaks in it.
  line = 1 + quoted(titles).count("\n")
  expect register_of(quoted(titles) + quoted(cells)).values().flat_map(asset => asset.units)
    == [Unit { ..plain, line }]
}

test "a blank cost is unknown, and 0 is free" {
  assets = "asset,type,in_service,Replacement cost\nP1,pump,2020-01-01,\nP1,pump,2024-01-01,$900\n"
  requests = "asset,date,Cost\nP1,2021-01-01, \nP1,2022-01-01,0\nP1,2023-01-01,\" 1,200.5 \"\n"
  asset = register_of(assets, requests, with_costs: true).values()[0]
  expect asset.units.map(unit => unit.replacement_cost) == [none, 90_000]
  expect asset.requests.map(request => request.cost) == [none, 0, 120_050]
}

test "a bad amount is refused on any row, but only if costs are read" {
  retired = "asset,type,in_service,retired,replacement_cost\nP1,pump,2020-01-01,2021-01-01,"
  message = "must be an amount up to 999,999,999.99, such as 1,450.50, on line 2"
  expect problem(retired + "-1", with_costs: true) == "replacement_cost: {message}"
  expect problem(retired, "asset,date,cost\nP1,1999-01-01,tbd", true) == "cost: {message}"
  expect problem(retired + "-1", "asset,date,cost\nP1,1999-01-01,tbd") == "no problem"
}

test "a column of costs can't be there twice, unless it's ignored" {
  twice = "two columns have the same name, on line 1"
  assets = "asset,type,in_service,replacement_cost,Replacement Cost\n"
  expect problem(assets, with_costs: true) == twice
  expect problem(heading, "asset,date,cost,Cost\n", with_costs: true) == twice
  expect problem(assets, "asset,date,cost,Cost\n") == "no problem"
}

test "yes marks a planned visit, and no or a blank a repair, whatever the case or spaces" {
  yes = each("yes", "YES", " yEs ", "\u{a0}Yes\t")
  no = each("no", "NO", " No\u{a0}", "", " ")
  requests = "asset,date,Planned\nP1,2021-01-01,{yes}\nP1,2021-01-01,{no}\n"
  Records { register, planned, .. } =
    read(heading + "P1,pump,2020-01-01,,\n", requests, with_costs: false)
  expect planned.map(visit => visit.line) == [2]
  expect register.values()[0].requests.map(request => request.line) == [3]
}

test "any other mark is refused, and so is a second column of them" {
  assets = heading + "P1,pump,2020-01-01,,\n"
  mark = each("y", "n", "true", "1", "yes!", "not", "y es", "-")
  expect problem(assets, "asset,date,planned\nP1,2021-01-01,{mark}\n")
    == "planned: must be yes, no or blank, on line 2"
  expect problem(assets, "asset,date,planned,Planned\n")
    == "two columns have the same name, on line 1"
}

test "a planned row is checked for mistakes like any other" {
  (cells, message) = each(
    ("P2,2021-01-01,,", "line 2: \"P2\" isn't in the assets file"),
    ("P1,,,", "date: must be a date, such as 2026-01-02, on line 2"),
    ("P1,2021-01-01,soon,", "fixed: must be a date, such as 2026-01-02, on line 2"),
    ("P1,2021-01-02,2021-01-01,", "line 2: it's fixed before it's reported"),
    (
      "P1,2021-01-01,,tbd",
      "cost: must be an amount up to 999,999,999.99, such as 1,450.50, on line 2",
    ),
  )
  requests = "asset,date,fixed,cost,planned\n{cells},{each("yes", "no")}\n"
  expect problem(heading + "P1,pump,2020-01-01,,\n", requests, with_costs: true) == message
}
