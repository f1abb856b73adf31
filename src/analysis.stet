// Works out all that the report says, so that the modules that write it only have to word it.
import ./budget { Budget }
import ./fleet { Fleet, Scope }
import ./outlook { AssetOutlook, TypeOutlook }
import ./records { Records }
import ./survey { Survey }
import ./trend { Standard }

pub data Analysis {
  scope: Scope,
  standard: Standard,
  survey: Survey,
  fleet: Fleet,
  types: List<TypeOutlook>,
  assets: List<AssetOutlook>,  // These are in service, in order of type and then name.
  budget: Budget?,
}

pub fn analyze(
  take input: Records,
  scope: Scope,
  standard: Standard,
  with_budget: Bool,
) -> Analysis {
  equipment = fleet.build(input.register, input.planned, scope)
  surveyed = survey.of_records(input, equipment.left_out, scope.as_of)
  _ = take input  // This frees the rows, so that the outlooks can reuse their memory.

  (types, assets) = outlook.of_fleet(equipment, standard)
  priced: Budget? = if with_budget { budget.of_types(types, scope.as_of, standard) } else { none }
  Analysis { scope, standard, survey: surveyed, fleet: equipment, types, assets, budget: priced }
}
