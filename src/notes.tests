import time { Date }
import ./fixtures { analyze_files, end_of_2026 }

// Every report on assets with no failures begins its notes with these.
const usual_notes: List<Text> = ["Ages are in years.", "An asset with fewer", "Types with too few"]

// The notes, apart from the usual ones.
fn notes_for(assets: Str, requests: Str = "asset,date") -> List<Text> {
  find(analyze_files(assets, requests, end_of_2026(records_from: Date.of(2026, 1, 1))))
    .filter(note => not usual_notes.any(usual => note.starts_with(usual)))
}

test "replacements are noted as on their rows, in order of line, even if never on record" {
  assets = """
    asset,type,in_service,retired
    b,pump,2026-12-31,
    A,pump,2001-01-01,
    a,boiler,2002-01-01,2003-01-01
    A,pump,2004-01-01,
    B,pump,2020-01-01,
    A,pump,2027-01-01,
    """
  expect notes_for(assets)
    == ["Read as replacements, since the name is repeated: b (line 2), a (line 4)."]
}

test "five replacements are named, and the rest are counted" {
  units = List.filled_by(8, at => "P,pump,200{at}-01-01\n").join("")
  expect notes_for("asset,type,in_service\n{units}") == [
    "Read as replacements, since the name is repeated: "
      + "P (line 3), P (line 4), P (line 5), P (line 6), P (line 7) and 2 more.",
  ]
}

test "every ignored heading is listed, trimmed and in order, unless it's blank" {
  assets = "\u{feff}Site,Asset,TYPE,In  Service,\u{a0},fixed,\u{a0}Retired on ,b,a,a,records-from"
  expect notes_for(assets)
    == ["Ignored columns in the assets file: Site, fixed, Retired on, b, a, a, records-from."]
  expect notes_for("asset,type,in_service,Retired,Records From,", "\nasset,date,Fixed,type")
    == ["Ignored columns in the requests file: type."]
}

test "a heading can't break its note's line, or send codes to the terminal" {
  expect notes_for("asset,type,in_service", "asset,date,\"Date\nfixed\u{1b}\"")
    == ["Ignored columns in the requests file: Date\u{fffd}fixed\u{fffd}."]
}
