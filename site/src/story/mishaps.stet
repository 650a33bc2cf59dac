// The words for the four things that went wrong.
import ../rules/day { Mishap }
import ../rules/excuses { Origin }

pub table happened(mishap: Mishap) -> Str {
  :runaway_motor   => "The motor ran away"
  :lost_skirt      => "The skirt came off"
  :open_ring       => "The ring didn't hold"
  :marrows_outside => "The marrows were outside"
}

pub table averted(mishap: Mishap) -> Str {
  :runaway_motor   => "The motor behaves"
  :lost_skirt      => "The skirt stays on"
  :open_ring       => "The ring is secure"
  :marrows_outside => "The marrows stay indoors"
}

pub table origin_words(origin: Origin) -> Str {
  :bad_luck => "bad luck"
  :one      => "one decision"
  :both     => "two decisions that were both needed"
  :either   => "two decisions that each did enough"
}

// What was really behind it, when it was nobody's fault.
pub table bad_luck(mishap: Mishap) -> Str {
  :runaway_motor   => "A wasp had got into the switch."
  :lost_skirt      => "A mole had come up in just the wrong place."
  :open_ring       => "A Shetland pony had eaten that side of it."
  :marrows_outside => "They had grown too big for the door."
}
