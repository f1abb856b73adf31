// Works out all that the report says, so that the modules that write it only have to word it.
import ./budget { Budget }
import ./fleet { Fleet, Scope }
import ./outlook { AssetOutlook, TypeOutlook }
import ./records { Records }
import ./trend { Standard }

pub data Analysis {
  input: Records,
  scope: Scope,
  standard: Standard,
  fleet: Fleet,
  types: List<TypeOutlook>,
  assets: List<AssetOutlook>,  // These are in service, in order of type and then name.
  budget: Budget?,
}

pub fn analyze(
  take input: Records,
  scope: Scope,
  standard: Standard,
  with_budget: Bool,
) -> Analysis {
  equipment = fleet.build(input.register, input.planned, scope)
  (types, assets) = outlook.of_fleet(equipment, standard)
  priced: Budget? = if with_budget { budget.of_types(types, scope.as_of, standard) } else { none }
  Analysis { input, scope, standard, fleet: equipment, types, assets, budget: priced }
}
