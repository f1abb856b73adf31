// Takes a test from the text of the two files to what the program makes of them.
import ./fleet { Fleet, Scope }
import ./records

pub fn read_fleet(assets: Str, requests: Str, scope: Scope, with_costs: Bool = false) -> Fleet {
  input = records.read(assets, requests, with_costs)
  fleet.build(input.register, input.planned, scope)
}
