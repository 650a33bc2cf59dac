// The words that go with a decision. They never say "he" or "she", since anyone may have made it.
pub data Script {
  // Two or three words, for a card.
  label: Str,
  // These follow the person's name, for the day itself and for a reenactment that changes it.
  did: Str,
  instead: Str,
  // What they say when they're asked what they did, and why, if nobody put them up to it.
  confession: Str,
  reason: Str,
  // What another witness says to bring them before the inquiry, with NAME for their name. For a
  // shortcut that's a sighting, and for a favor it's the excuse of whoever did the favor.
  mention: Str,
}
