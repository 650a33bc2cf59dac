// The favors that someone may have asked, and which somebody else gives as their excuse.
import ./script { Script }
import ./shortcuts { Shortcut }

// An errand eats up people's morning, so it can be the excuse for anything.
pub type Errand = tortoise | piano | tug_of_war | parsnip_wine

pub fn Errand.script(self) -> Script {
  match self {
    :tortoise => Script {
      label: "Tortoise hunt",
      did: "called out a search party for a tortoise",
      instead: "looks in the airing cupboard, and finds the tortoise",
      confession: "I called out a search party for my tortoise. He was in the airing cupboard.",
      reason: "He's ninety-one, and he has a history of bolting.",
      mention: "I'd lost two hours hunting for NAME's tortoise, and by then I was past caring.",
    }
    :piano => Script {
      label: "Moved a piano",
      did: "called in old favors to have a piano moved",
      instead: "leaves the piano where it is",
      confession: "I had my piano taken upstairs. Then I saw it there, and had it brought down.",
      reason: "People owed me, and I don't like to let these things go stale.",
      mention: "I'd spent the morning under NAME's piano. I wasn't thinking clearly.",
    }
    :tug_of_war => Script {
      label: "Tug-of-war drill",
      did: "begged for hands at tug-of-war practice",
      instead: "lets the tug-of-war team have a lie-in",
      confession: "I got up an extra tug-of-war practice. We lost, to the tree.",
      reason: "Lower Dithering have a new blacksmith.",
      mention: "NAME had had me pulling a rope since dawn. I was too tired to think it through.",
    }
    :parsnip_wine => Script {
      label: "Parsnip wine",
      did: "asked for opinions of some parsnip wine",
      instead: "keeps the cork in the parsnip wine",
      confession: "I asked for an opinion of my parsnip wine. At breakfast. It's a breakfast wine.",
      reason: "It had started ticking, and I thought it had better be drunk.",
      mention: "NAME had me taste some parsnip wine, and after that it seemed a splendid idea.",
    }
  }
}

// Each shortcut has a favor of its own that could be behind it.
pub fn favor_behind(shortcut: Shortcut) -> Script {
  match shortcut {
    :taped_throttle => Script {
      label: "Leaflet drop",
      did: "asked the pilot to scatter leaflets",
      instead: "hands out the leaflets on foot",
      confession: "I asked the pilot to scatter some leaflets on the way round. Only eight hundred.",
      reason: "They were about road safety.",
      mention: "NAME wanted leaflets scattered, and I've only the two hands.",
    }
    :third_vacuum => Script {
      label: "Wanted a spectacle",
      did: "asked for something to impress the mayor",
      instead: "lets the mayor be bored",
      confession: "I asked whether it could have a bit more oomph, as the mayor was coming.",
      reason: "Last year he fell asleep during the falconry, with the falcon on him.",
      mention: "NAME asked me for more oomph. I only know one place to get oomph.",
    }
    :nail_fuse => Script {
      label: "Borrowed the fuse",
      did: "borrowed the spare fuse for a kettle",
      instead: "does without the kettle",
      confession: "I borrowed the last spare fuse. The kettle had gone.",
      reason: "It was an emergency. I've just told you, the kettle had gone.",
      mention: "There was a spare fuse, until I lent it to NAME.",
    }
    :generator => Script {
      label: "Took the socket",
      did: "begged the vestry socket for a fondue set",
      instead: "serves the cheese cold",
      confession: "I had the hovercraft unplugged overnight, so that I could try my fondue set.",
      reason: "It was a wedding present, and the guarantee was running out.",
      mention: "I'd let NAME have the socket, so by morning the batteries were flat.",
    }
    :passenger => Script {
      label: "Needed a dog sitter",
      did: "asked the pilot to mind a Labrador",
      instead: "takes the Labrador home",
      confession: "I asked the pilot to mind Biscuit, and not to let him out of sight.",
      reason: "He's barred from the cake stall, and I'm not.",
      mention: "NAME told me not to let the dog out of my sight. Well, I didn't.",
    }
    :clothes_pegs => Script {
      label: "Borrowed the bolts",
      did: "borrowed the skirt's bolts for the coconut shy",
      instead: "leaves the bolts in their tin",
      confession: "I borrowed a tin of bolts, for the coconut shy. For the coconuts, to be exact.",
      reason: "People kept winning them.",
      mention: "I had the proper bolts, until NAME came and asked for them so nicely.",
    }
    :shower_curtain => Script {
      label: "Took the tarpaulin",
      did: "borrowed the tarpaulin for a water slide",
      instead: "leaves the tarpaulin in the shed",
      confession: "I borrowed a tarpaulin for a water slide. It already had a hovercraft drawn on it.",
      reason: "It was for the children. I only went down it to test it, and then eleven more times.",
      mention: "I'd lent the tarpaulin to NAME, and it came back covered in soap.",
    }
    :croquet_hoops => Script {
      label: "Wanted a rematch",
      did: "asked for the croquet to be left set up",
      instead: "concedes the croquet",
      confession: "I asked for the croquet to be left just as it lay, so we could finish after tea.",
      reason: "There was fifty pence on it.",
      mention: "NAME made me swear that I wouldn't touch a single hoop.",
    }
    :no_anchor => Script {
      label: "Borrowed the chain",
      did: "borrowed the anchor's chain to lock up a bicycle",
      instead: "risks the bicycle",
      confession: "I borrowed a length of chain to lock up my bicycle. There was an anchor on it, so I took that off.",
      reason: "There were people there from Lower Dithering.",
      mention: "I'd lent the chain to NAME. Without that, an anchor is only luggage.",
    }
    :borrowed_bales => Script {
      label: "Wanted seats",
      did: "asked for seats for the brass band",
      instead: "lets the brass band stand",
      confession: "I asked for some seats for the band. I didn't ask where they'd come from.",
      reason: "The tuba has a knee.",
      mention: "NAME wanted twelve seats in five minutes, and I owed a favor.",
    }
    :wool_rope => Script {
      label: "Borrowed the rope",
      did: "borrowed the safety rope to tether a goat",
      instead: "leaves the goat at home",
      confession: "I borrowed the safety rope for my goat. She has since eaten it.",
      reason: "She gets low if she's left out of things.",
      mention: "The proper rope had gone to NAME, on account of a goat.",
    }
    :empty_post => Script {
      label: "Needed a judge",
      did: "asked the gate's steward to judge the jam",
      instead: "judges the jam alone",
      confession: "I asked the steward to come and give a second opinion on the jam.",
      reason: "Both finalists know where I live.",
      mention: "NAME begged me to come and judge the jam. There were forty jams.",
    }
    :parked_van => Script {
      label: "Wanted a delivery",
      did: "asked for a harp to be brought to the door",
      instead: "carries the harp from the field",
      confession: "I asked for my harp to be brought right up to the marquee.",
      reason: "Nobody had asked me to play, but I like to be ready.",
      mention: "NAME wanted a harp delivered to the door, and then I couldn't find reverse.",
    }
    :borrowed_trestle => Script {
      label: "Invited a coach",
      did: "asked for teas for a coach party",
      instead: "sends the coach party elsewhere",
      confession: "I asked whether we could squeeze in a few more for tea. It was fifty-two.",
      reason: "They're my cousins.",
      mention: "NAME sprang a coach party on me, and I had to find a table somewhere.",
    }
    :photograph => Script {
      label: "Wanted a pinup",
      did: "asked for a picture for the parish calendar",
      instead: "uses last year's picture of the church",
      confession: "I asked for a picture of the marrows, for the calendar. They were to be September.",
      reason: "After last year's calendar, we agreed on vegetables only.",
      mention: "NAME needed a September for the calendar, and wanted it in sunshine.",
    }
    :dahlias => Script {
      label: "Entered late",
      did: "asked to enter sixty dahlias after the deadline",
      instead: "keeps the dahlias for next year",
      confession: "I asked to slip in a late entry. Sixty vases.",
      reason: "I couldn't choose. It would be like choosing between children, if one liked them all.",
      mention: "I'd told NAME that one late entry couldn't hurt.",
    }
  }
}

test "an excuse names whoever asked the favor" (shortcut: Shortcut, errand: Errand) {
  expect favor_behind(shortcut).mention.contains("NAME")
  expect errand.script().mention.contains("NAME")
}
