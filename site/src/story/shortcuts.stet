// The corners that someone may have cut. Each looks as if it led to one of the mishaps.
import ../rules/day { Mishap }
import ./script { Script }

pub table Shortcut | mishap: Mishap   | is_pilots: Bool {
  taped_throttle   | :runaway_motor   | true
  third_vacuum     | :runaway_motor   | false
  nail_fuse        | :runaway_motor   | false
  generator        | :runaway_motor   | false
  passenger        | :lost_skirt      | true
  clothes_pegs     | :lost_skirt      | false
  shower_curtain   | :lost_skirt      | false
  croquet_hoops    | :lost_skirt      | false
  no_anchor        | :open_ring       | true
  borrowed_bales   | :open_ring       | false
  wool_rope        | :open_ring       | false
  empty_post       | :open_ring       | false
  parked_van       | :marrows_outside | true
  borrowed_trestle | :marrows_outside | false
  photograph       | :marrows_outside | false
  dahlias          | :marrows_outside | false
}

pub fn Shortcut.script(self) -> Script {
  match self {
    :taped_throttle => Script {
      label: "Taped the throttle",
      did: "taped the throttle wide open",
      instead: "keeps a hand on the throttle",
      confession: "I taped the throttle open. It's a perfectly standard technique, which I invented.",
      reason: "It left both hands free for acknowledging the applause.",
      mention: "I saw NAME going at the controls with a roll of yellow tape.",
    }
    :third_vacuum => Script {
      label: "Added a vacuum",
      did: "bolted on a third vacuum cleaner",
      instead: "leaves it at two vacuum cleaners",
      confession: "I bolted on a third vacuum cleaner. It was the industrial one, from the hall.",
      reason: "It looked lopsided with two.",
      mention: "I saw NAME crossing the green with a vacuum cleaner, and there's no carpet on the green.",
    }
    :nail_fuse => Script {
      label: "Nail for a fuse",
      did: "replaced the fuse with a six-inch nail",
      instead: "fits a proper fuse",
      confession: "The fuse kept blowing, so I put in a six-inch nail. That didn't blow at all.",
      reason: "My father ran a whole bungalow on that nail.",
      mention: "NAME was asking around for a nail, and wanted to know how many amps it was.",
    }
    :generator => Script {
      label: "Used the generator",
      did: "charged the batteries from the fairground generator",
      instead: "charges the batteries slowly, from the vestry",
      confession: "I charged the batteries from the fairground generator. The needle went round twice.",
      reason: "The slow way takes nine hours, and this took four seconds.",
      mention: "I saw NAME walking away from the big generator, smoking slightly.",
    }
    :passenger => Script {
      label: "Took a passenger",
      did: "took a stout Labrador along for the ride",
      instead: "flies without the Labrador",
      confession: "I took a passenger. Biscuit is a Labrador, and somewhat over the design weight.",
      reason: "He looked at me. You weren't there. You didn't see how he looked at me.",
      mention: "I saw NAME fitting a Labrador with goggles.",
    }
    :clothes_pegs => Script {
      label: "Pegged the skirt on",
      did: "fastened the skirt with clothes pegs",
      instead: "bolts the skirt on properly",
      confession: "I put the skirt on with clothes pegs. Good ones, mind. Wooden.",
      reason: "Those pegs have held a double sheet in a gale.",
      mention: "I saw NAME leaving the hovercraft with an empty peg bag, whistling.",
    }
    :shower_curtain => Script {
      label: "Shower curtain skirt",
      did: "cut the skirt from a shower curtain",
      instead: "cuts the skirt from stout tarpaulin",
      confession: "The plans said tarpaulin. I used a shower curtain, with polka dots.",
      reason: "It's a flower show. I thought it should make an effort.",
      mention: "I know that skirt. It used to hang in NAME's bathroom.",
    }
    :croquet_hoops => Script {
      label: "Left the hoops out",
      did: "left the croquet hoops in the ring",
      instead: "pulls up the croquet hoops",
      confession: "I was meant to pull up the croquet hoops. I thought it would go over them. It hovers.",
      reason: "We were halfway through a game, and I was winning.",
      mention: "I saw NAME put away six mallets and not one hoop.",
    }
    :no_anchor => Script {
      label: "Left the anchor",
      did: "left the emergency anchor on the grass",
      instead: "takes the emergency anchor aboard",
      confession: "There is an emergency anchor. I remember seeing it as I went past.",
      reason: "It spoils her lines.",
      mention: "I tripped over an anchor, and NAME told me it wouldn't be needed.",
    }
    :borrowed_bales => Script {
      label: "Took the bales",
      did: "took bales from the ring to sit on",
      instead: "leaves the bales where they are",
      confession: "I took a few bales from the safety barrier, for people to sit on. From the back row, mostly.",
      reason: "There were so many, and they were only standing there.",
      mention: "NAME had straw all down one sleeve, and wouldn't meet my eye.",
    }
    :wool_rope => Script {
      label: "Wool for rope",
      did: "roped off the ring with knitting wool",
      instead: "ropes off the ring with rope",
      confession: "I did the safety rope in knitting wool. It was four-ply.",
      reason: "Rope is so unwelcoming.",
      mention: "I saw NAME going round the ring with a ball of pink wool and a cat.",
    }
    :empty_post => Script {
      label: "Left the gate",
      did: "left the ring's gate unattended",
      instead: "stays at the gate",
      confession: "I was steward of the ring's gate. I left my vest in charge.",
      reason: "There was a rumor of sausage rolls.",
      mention: "I chatted to NAME at the gate for five minutes, and then found it was a vest on a rake.",
    }
    :parked_van => Script {
      label: "Blocked the tent",
      did: "parked the van across the marquee's door",
      instead: "parks the van in the field",
      confession: "I parked across the door of the marquee. You could still get a leek through.",
      reason: "I left the mishap lights on, which makes it legal.",
      mention: "Nobody could get a barrow into the marquee, thanks to NAME's van.",
    }
    :borrowed_trestle => Script {
      label: "Took the trestle",
      did: "took the marrows' table for the cream teas",
      instead: "leaves the marrows their table",
      confession: "I took the marrows' table for the cream teas. Marrows are used to the ground.",
      reason: "You can't put scones on the grass. There are standards.",
      mention: "I had my tea off a table marked “Class 14, Marrows”, and NAME poured.",
    }
    :photograph => Script {
      label: "Posed the marrows",
      did: "had the marrows carried out for a photograph",
      instead: "photographs the marrows indoors",
      confession: "I asked for the marrows outside, for a photograph. I was waiting for them to look natural.",
      reason: "The light in the marquee does nothing for a marrow.",
      mention: "I saw NAME lying on the lawn with a camera, saying “lovely, lovely” to a vegetable.",
    }
    :dahlias => Script {
      label: "Let dahlias spread",
      did: "gave the marrows' space to the dahlias",
      instead: "keeps the dahlias in their corner",
      confession: "I let the dahlias have the marrows' end of the marquee. And then the middle.",
      reason: "Have you ever said no to a dahlia grower?",
      mention: "I saw NAME at the floor plan with an eraser, smelling of dahlias.",
    }
  }
}

test "each mishap has a shortcut for the pilot, and three for anyone else" (mishap: Mishap) {
  shortcuts = Shortcut.all.filter(shortcut => shortcut.mishap == mishap)
  expect shortcuts.count(shortcut => shortcut.is_pilots) == 1
  expect shortcuts.count(shortcut => not shortcut.is_pilots) == 3
}

test "a sighting names whoever was seen" (shortcut: Shortcut) {
  expect shortcut.script().mention.contains("NAME")
}
