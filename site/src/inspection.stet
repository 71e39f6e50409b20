// Says in words what's under the magnifying glass.
import shading { Vec2 }
import ./belt { sack_spacing, shelf_spacing }
import ./bin { Delivery }
import ./lattice { cell_at }
import ./mill { Mill }
import ./survey { Blend, blend_of }

// It's none where there's neither a grain nor a sack.
pub fn describe(mill: Mill, at: Vec2) -> Text? {
  // Over the bin, it tells of the grain that's under the glass, and of no other.
  claim if sack_at(mill, at) is none and cell_at(at) is some(cell) {
    (result is not none) == mill.bin.has_grain(cell)
      and if result is some(words) { words.ends_with("stagnant.") == mill.bin.is_stagnant(cell) }
  }

  claim if sack_at(mill, at) is none
      and cell_at(at) is some(cell)
      and mill.bin.contents[cell] is :grain(serial) {
    delivery = mill.bin.labels[serial]
    result is some(words)
      and words.starts_with(
        "Grain {(serial + 1).with_commas()} came in delivery No. {delivery + 1}, {mill.crops[delivery].label}."
      )
  }

  if sack_at(mill, at) is some(sack) { return describe_blend(mill, blend_of(mill, sack)) }
  cell = try cell_at(at)
  :grain(serial) = mill.bin.contents[cell] else return none
  state = if mill.bin.is_stagnant(cell) { " It's stagnant." } else { "" }
  "Grain {(serial + 1).with_commas()} came in delivery {name_of(mill, mill.bin.labels[serial])}.{state}"
}

fn name_of(mill: Mill, delivery: Delivery) -> Text { survey.name_of(mill.crops, delivery) }

fn sack_at(mill: Mill, at: Vec2) -> Size? {
  belt = mill.belt(F64(mill.flow.tick))
  for sack in belt.first_in_view()..=belt.open_sack {
    offset = at - belt.place_of(sack)
    if offset.x.abs() < sack_spacing / 2 and -shelf_spacing < offset.y <= 0 { return sack }
  }

  none
}

fn describe_blend(mill: Mill, blend: Blend) -> Text {
  largest = blend.shares.max_by(share => share.grains) else return "Sack {blend.sack + 1} is empty."
  grains = blend.shares.sum(share => share.grains)
  "Sack {blend.sack + 1} has {grains.with_noun("grain", "grains")} from {blend.shares.size.with_noun("delivery", "deliveries")}, with {largest.grains} of {name_of(mill, largest.delivery)}. {old_words(mill.bin.old_in_sack(blend.sack))}"
}

fn old_words(grains: Int) -> Text {
  match grains {
    0 => "None is old."
    1 => "1 is old."
    else => "{grains} are old."
  }
}
