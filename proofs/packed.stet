// Why a spelling can be packed an element at a time, from its last.
part of packed

proof fn first_weight_leads(elements: [Element], tier: Tier) {
  spec weight = elements[0].weight(tier)
  spec rest = bytes_at(elements[1..], tier)

  require elements.size > 0

  claim if weight == 0 { bytes_at(elements, tier) == rest }
  claim if 0 < weight < first_long { bytes_at(elements, tier) == [u8(weight)] + rest }

  later = weights_at(elements[1..], tier)
  prove elements == [elements[0]] + elements[1..]
  prove weights_at(elements, tier) == if weight == 0 { later } else { [Int(weight)] + later }
}

proof fn first_element_leads(elements: [Element], at: Int) {
  require 0 <= at < elements.size

  claim every tier: Tier {
    weight = elements[at].weight(tier)
    rest = bytes_at(elements[at + 1..], tier)
    if weight < first_long {
      bytes_at(elements[at..], tier) == if weight == 0 { rest } else { [u8(weight)] + rest }
    }
  } by {
    first_weight_leads(elements[at..], tier)
  }
}
