// Ranks the assets that are deteriorating.
import ./outlook { AssetOutlook }

spec fn outranks(asset: AssetOutlook, other: AssetOutlook) -> Bool {
  asset.forecast.visits > other.forecast.visits
    or (asset.forecast.visits == other.forecast.visits
      and (asset.finding?.p_value else 1.0) < (other.finding?.p_value else 1.0))
}

// The deteriorating assets, with the most expected visits first, and then the strongest evidence.
pub fn ranking(assets: [AssetOutlook]) -> List<AssetOutlook> {
  // A NaN would go last, whatever its visits. The prover can't see that `erfc` never gives one.
  require every asset in assets { not (asset.finding?.p_value else 1.0).is_nan() }

  claim is_permutation(result, assets.filter(asset => asset.finding?.verdict == :deteriorating))

  // Nobody is sent to a lesser problem first.
  claim every later in 0..result.size {
    every earlier in 0..later { not outranks(result[later], result[earlier]) }
  }

  // Assets that tie on both stay in the order that they came in.
  claim keeps_ties(result, assets.filter(asset => asset.is_deteriorating()), outranks)

  assets
    .filter(asset => asset.is_deteriorating())
    .sorted_by(
      asset => (-asset.forecast.visits, asset.finding?.p_value else panic("it was tested"))
    )
}
