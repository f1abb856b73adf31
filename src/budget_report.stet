// Writes the parts of the report that --budget adds.
import ./fleet { Fleet }
import ./money

pub fn notes(fleet: Fleet) -> List<Text> {
  priced = fleet.groups.sum(group => group.members.sum(member => member.account.bills.size))
  failures = fleet.groups.sum(group => group.members.sum(member => member.history.failures.size))
  spent = fleet.spending()
  total = spent.in_service + spent.former + spent.in_no_failure
  [
    "Failures with a cost: {priced.with_commas()} of {failures.with_commas()}.",
    "Costs in the file come to {money.exact(total)}: "
      + "{money.exact(spent.in_service)} on units in service, "
      + "{money.exact(spent.former)} on former units, "
      + "and {money.exact(spent.in_no_failure)} in no failure on record.",
  ]
}
