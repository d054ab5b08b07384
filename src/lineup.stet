// Chooses the mixes of old and new switches to try.
import ./election { SwitchId }

pub data Mix { name: Text, replaced: List<SwitchId> }
pub data UnknownSwitch { id: SwitchId }

fn all_new(ids: [SwitchId]) -> Mix { Mix { name: "all new", replaced: copy ids } }

// `ids` is in order, and isn't empty. If none are chosen, the switches are replaced one at a time.
// The last mix is always the one with every switch new.
pub fn mixes(ids: [SwitchId], chosen: [SwitchId]) -> List<Mix> {
  claim if succeeds { result.last()?.replaced == ids }

  if chosen.first_where(id => not ids.has(id)) is some(id) { fail UnknownSwitch { id } }

  var partial = List<Mix>()
  if chosen.is_empty() {
    for count in 1..ids.size {
      name = if count == 1 { "{ids[0]} new" } else { "{ids[0]} to {ids[count - 1]} new" }
      partial.push(Mix { name, replaced: copy ids[..count] })
    }
  } else {
    replaced = ids.filter(id => chosen.has(id))
    name = "{replaced.map(id => "{id}").join(", ")} new"
    if replaced.size < ids.size { partial.push(Mix { name, replaced }) }
  }

  partial + [all_new(ids)]
}

// Returns the network for --watch to show, given what `mixes` returned for the chosen switches.
pub fn to_watch(tried: [Mix], chosen: [SwitchId], has_mistake: Bool) -> Mix {
  if not chosen.is_empty() { return tried[0] }
  if has_mistake { tried[tried.size - 1] } else { Mix { name: "all old", replaced: [] } }
}
