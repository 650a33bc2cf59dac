// The people of Upper Dithering. Desmond flies the hovercraft in every case, and eight of the
// others join him before the inquiry.

pub table Villager | called: Str     | role: Str                | post: Str {
  desmond          | "Desmond"       | "inventor and pilot"     | "President of the Shed Society"
  vicar            | "Rev. Okafor"   | "vicar"                  | "Judge of the Scarecrow Competition"
  major            | "Major Blythe"  | "retired, loudly"        | "Marshal of the Parking Field"
  postmistress     | "Mrs. Pargeter" | "postmistress"           | "Keeper of the Tea Urn"
  doctor           | "Dr. Rao"       | "village doctor"         | "Captain of the Quiz Team"
  constable        | "P.C. Dobbs"    | "village constable"      | "Father Christmas"
  lady             | "Lady Agatha"   | "of the Hall"            | "Cutter of Ribbons"
  kevin            | "Young Kevin"   | "paperboy, 34"           | "Deputy Bell Ringer"
  librarian        | "Miss Finch"    | "librarian"              | "Prompter to the Pantomime"
  landlady         | "Big Sandra"    | "landlady of the Trowel" | "Caller of the Bingo"
  beekeeper        | "Mr. Chen"      | "beekeeper"              | "Warden of the Duck Pond"
}

// How someone talks, and how they take things. NAME stands for another person.
pub data Voice { greeting: Str, accusation: Str, retraction: Str, apology: Str, grudge: Str }

pub fn naming(line: Str, name: Str) -> Text { line.replace("NAME", name) }

pub fn Villager.voice(self) -> Voice {
  match self {
    :desmond => Voice {
      greeting: "I'd like it minuted that for eleven seconds she flew beautifully.",
      accusation: "The design was sound. NAME was not in the design.",
      retraction: "I withdraw NAME. That part of my account was only a prototype.",
      apology: "has built Mr. Gribble an automatic watering can, but has promised not to switch it on",
      grudge: "has named a faulty gasket after NAME",
    }
    :vicar => Voice {
      greeting: "I've brought my own Bible, if that saves time.",
      accusation: "It is not for me to judge. But if it were, NAME.",
      retraction: "I have borne false witness against NAME. I believe it's number nine.",
      apology: "preached for fifty minutes on the text “All flesh is grass”, looking at Mr. Gribble throughout",
      grudge: "is praying for NAME, by name, aloud, every Sunday",
    }
    :major => Voice {
      greeting: "Blythe, Major, retired. I shall stand, thank you.",
      accusation: "NAME. Knew it at once. It's the eyebrows.",
      retraction: "Blaming NAME was a diversionary tactic. It has failed, and I surrender.",
      apology: "marched to the allotments at dawn, saluted the marrow bed and marched home",
      grudge: "has broken off diplomatic relations with NAME",
    }
    :postmistress => Voice {
      greeting: "I'm not one to gossip, so I've made a list.",
      accusation: "It was NAME. Everybody says so. I've made sure of that.",
      retraction: "What I said about NAME was only a rumor. I should know, as I started it.",
      apology: "sent Mr. Gribble a card, first class, at her own expense",
      grudge: "now finds that every parcel for NAME needs folding",
    }
    :doctor => Voice {
      greeting: "I attended the marrows at the scene. It would have been very quick.",
      accusation: "In my professional opinion, it's a classic case of NAME.",
      retraction: "I'm afraid that NAME was a misdiagnosis.",
      apology: "paid Mr. Gribble a house call, the first in the village since 1998",
      grudge: "keeps a specially chilled stethoscope for NAME",
    }
    :constable => Voice {
      greeting: "I was proceeding in a westerly direction. So was the hovercraft, only faster.",
      accusation: "I've had my eye on NAME since the business with the gnomes.",
      retraction: "I wish to amend my notebook. Where it says NAME, it should say nothing.",
      apology: "has let himself off with a caution, and delivered a copy to Mr. Gribble",
      grudge: "has taken to measuring NAME's hedge",
    }
    :lady => Voice {
      greeting: "Will this take long? I've left a horse running.",
      accusation: "One doesn't point. One merely looks at NAME until people understand.",
      retraction: "One may have said NAME. One says all sorts of things.",
      apology: "sent her butler to be sorry on her behalf, which he did beautifully",
      grudge: "has begun calling NAME by a slightly wrong name",
    }
    :kevin => Voice {
      greeting: "Is this going to be on my permanent record?",
      accusation: "My mum says it was NAME, and she wasn't even there.",
      retraction: "All right, it was nothing to do with NAME. Please don't tell my mum.",
      apology: "weeds Mr. Gribble's onions every evening, without once looking up",
      grudge: "now delivers NAME's paper to the roof",
    }
    :librarian => Voice {
      greeting: "I have prepared a short statement, with an index.",
      accusation: "I've read four hundred detective novels, and it is always somebody like NAME.",
      retraction: "I must issue an erratum. My statement about NAME belongs under Fiction.",
      apology: "has waived Mr. Gribble's fine on “The Complete Marrow”, due back in 1987",
      grudge: "writes the murderer's name on page one of every book reserved by NAME",
    }
    :landlady => Voice {
      greeting: "Ask what you like, my love, but I open at six.",
      accusation: "The public bar says NAME, and the lounge bar isn't arguing.",
      retraction: "You've got me, my love. That one's not on NAME's tab, it's on mine.",
      apology: "stood Mr. Gribble a pint, filled right to the top",
      grudge: "can no longer see NAME at the bar, even on quiet nights",
    }
    :beekeeper => Voice {
      greeting: "Please speak softly. Some of them have come with me.",
      accusation: "The bees have never cared for NAME, and the bees are seldom wrong.",
      retraction: "It was nothing to do with NAME. The bees have been very cold with me since I said so.",
      apology: "left twelve jars of honey on Mr. Gribble's step, with only one bee",
      grudge: "has told the bees about NAME",
    }
  }
}

test "every accusation, retraction and grudge names someone" (villager: Villager) {
  expect naming(villager.voice().accusation, "Ada").contains("Ada")
  expect naming(villager.voice().retraction, "Ada").contains("Ada")
  expect naming(villager.voice().grudge, "Ada").contains("Ada")
}
