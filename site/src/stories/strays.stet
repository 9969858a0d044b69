// Animals that have got onto the wrong side of something. An option after which its animal has gone
// says so with `leaves`, or else the picture goes on showing it.
import ../rules/scene { Option, Retelling, Scene }

pub const scenes: List<Scene> = [calf, dog, mule, goat, crow, ewes, colt]

const calf = Scene {
  title: "A calf in the wire",
  sight: :calf,
  text: "A red calf has put its head through the fence and thought better of it. Each time it pulls, the barbs take a turn.",
  options: [
    Option {
      label: "Cut the Company's wire",
      deed: "cut the wire for the calf",
      story: "Cut two strands and let the calf out. In the dirt it had kicked up lay a brass key.",
      leaves: :nothing,
      legacy: "The cattle still use the gap.",
      temper: :kind,
      needs: :thing(:pliers),
      effects: [:gain(:key)],
    },
    Option {
      label: "Wrestle it free",
      deed: "wrestled the calf free",
      story: "Got the calf out by hand. It left without a scratch, having given them all to me.",
      leaves: :nothing,
      temper: :bold,
      effects: [:scar(:cut_palm), :strength(-1)],
    },
    Option {
      label: "Go and find its owner",
      deed: "went for the calf's owner",
      story: "Tracked down the calf's owner, who paid me a dollar and told me who owns the Company now.",
      leaves: :nothing,
      temper: :wary,
      effects: [:gain(:dollar), :water(-1), :hear(:sold)],
    },
  ],
}

const dog = Scene {
  title: "A yellow dog",
  sight: :dog,
  text: "She is standing in the shade of a fence post, which is not enough shade for a dog. There is no house for forty miles.",
  retelling: Retelling {
    when: :has(:dog),
    words: "A second yellow dog is standing in the shade of a fence post, which is not enough shade for a dog. Yours looks the other way. There is no house for forty miles.",
  },
  options: [
    Option {
      label: "Pour her a hatful of water",
      deed: "watered the yellow dog",
      story: "Gave a dog a drink out of my hat. It appears that I have a dog.",
      retelling: Retelling {
        when: :has(:dog),
        words: "Gave a second dog a drink out of my hat. She saw that the position was filled, and didn't stay.",
      },
      leaves: :nothing,
      temper: :kind,
      needs: :water(1),
      effects: [:water(-1), :join(:dog)],
    },
    Option {
      label: "Follow her tracks backward",
      deed: "followed the dog's tracks",
      story: "Followed a dog's tracks to a camp that nobody was coming back to. Did what was decent, and kept the lantern.",
      retelling: Retelling {
        when: :has(:dog),
        words: "Followed a second dog's tracks to a camp that nobody was coming back to. Did what was decent, and kept the lantern.",
      },
      leaves: :nothing,
      temper: :bold,
      effects: [:gain(:lantern), :strength(-1)],
    },
    Option {
      label: "Keep your eyes on the wire",
      deed: "rode past the yellow dog",
      story: "Rode past a dog. Made good time. Looked back only twice.",
      retelling: Retelling {
        when: :has(:dog),
        words: "Rode past a second dog. Made good time. Looked back only twice.",
      },
      leaves: :nothing,
      temper: :wary,
      effects: [:strength(1)],
    },
  ],
}

const mule = Scene {
  title: "A mule with no one",
  sight: :mule,
  text: "A gray mule stands across the trail under a full pack, with the air of someone who has resigned.",
  retelling: Retelling {
    when: :has(:mule),
    words: "A second gray mule stands across the trail under a full pack, with the air of someone who has resigned. Yours looks interested.",
  },
  options: [
    Option {
      label: "Rope it and bring it along",
      deed: "roped the gray mule",
      story: "Put my rope on a mule. It ate the rope, and then followed me anyway.",
      retelling: Retelling {
        when: :has(:mule),
        words: "Put my rope on a second mule. It ate the rope, saw how the first one lives, and didn't stay.",
      },
      leaves: :nothing,
      temper: :kind,
      needs: :thing(:rope),
      effects: [:lose(:rope), :join(:mule)],
    },
    Option {
      label: "See what's in the pack",
      deed: "went through the mule's pack",
      story: "Found a slicker and a can of peaches on a mule. The mule found my nose.",
      retelling: Retelling {
        when: :has(:mule),
        words: "Found a slicker and a can of peaches on a second mule. That mule found my nose.",
      },
      leaves: :nothing,
      temper: :bold,
      effects: [:gain(:slicker), :gain(:peaches), :scar(:broken_nose)],
    },
    Option {
      label: "Watch where it goes",
      deed: "watched where the mule went",
      story: "Sat still until a mule got thirsty. It walked straight to a split rock and drank.",
      retelling: Retelling {
        when: :has(:mule),
        words: "Sat still until a second mule got thirsty. It walked straight to a split rock and drank.",
      },
      leaves: :nothing,
      temper: :wary,
      effects: [:hear(:spring), :water(1)],
    },
  ],
}

const goat = Scene {
  title: "A goat down a well",
  sight: :goat,
  text: "The old well is dry, and it is bleating. Twelve feet down, a nanny goat looks up as though you were late.",
  retelling: Retelling {
    when: :has(:goat),
    words: "The old well is dry, and it is bleating. Twelve feet down, a second nanny goat looks up as though you were late. Yours agrees.",
  },
  options: [
    Option {
      label: "Haul her up",
      deed: "hauled the goat from the well",
      story: "Hauled a goat out of a well. She gives a cup of milk a day and no thanks.",
      retelling: Retelling {
        when: :has(:goat),
        words: "Hauled a second goat out of a well. She gave one cup of milk and no thanks, and didn't stay.",
      },
      temper: :kind,
      needs: :thing(:rope),
      effects: [:join(:goat), :water(1)],
    },
    Option {
      label: "Climb down after her",
      deed: "climbed down the well",
      story: "Climbed down a well, the last part quickly. The goat left by way of my back. There was an opal in the wall.",
      retelling: Retelling {
        when: :has(:goat),
        words: "Climbed down a well after a second goat, the last part quickly. She left by way of my back. There was an opal in the wall.",
      },
      temper: :bold,
      effects: [:gain(:opal), :scar(:limp), :strength(-2)],
    },
    Option {
      label: "Tip in rubble till she can walk out",
      deed: "filled in the well",
      story: "Filled a well with stones until a goat walked out of it. The well digger had left his goggles under the last one.",
      retelling: Retelling {
        when: :has(:goat),
        words: "Filled a well with stones until a second goat walked out of it. The well digger had left his goggles under the last one.",
      },
      temper: :wary,
      effects: [:gain(:goggles), :water(-1)],
    },
  ],
}

const crow = Scene {
  title: "A crow that talks",
  sight: :crow,
  text: "A one-eyed crow on a dead tree says “Evening, Walter.” It is not evening, and you are not Walter. Something glints in its nest.",
  retelling: Retelling {
    when: :has(:crow),
    words: "A second one-eyed crow, on a dead tree, says “Evening, Walter.” Yours says it back. Something glints in its nest.",
  },
  options: [
    Option {
      label: "Answer to Walter",
      deed: "answered to Walter",
      story: "Told a crow good evening. I am Walter now, and it goes where I go.",
      retelling: Retelling {
        when: :has(:crow),
        words: "Told a second crow good evening. It saw that this Walter was taken, and didn't stay.",
      },
      leaves: :sight(:dead_tree),
      temper: :kind,
      effects: [:join(:crow)],
    },
    Option {
      label: "Climb up to the nest",
      deed: "robbed the crow's nest",
      story: "Took a spyglass out of a crow's nest. The branch and I came down together.",
      retelling: Retelling {
        when: :has(:crow),
        words: "Took a spyglass out of a second crow's nest. The branch and I came down together.",
      },
      temper: :bold,
      needs: :strength(3),
      effects: [:gain(:spyglass), :scar(:cracked_rib), :strength(-1)],
    },
    Option {
      label: "Listen to what else it knows",
      deed: "heard the crow out",
      story: "Listened to a crow for an hour. It does two men arguing about a railroad, and one of them crying.",
      retelling: Retelling {
        when: :has(:crow),
        words: "Listened to a second crow for an hour. It does two men arguing about a railroad, and one of them crying.",
      },
      temper: :wary,
      effects: [:hear(:railroad), :strength(1)],
    },
  ],
}

const ewes = Scene {
  title: "Somebody's ewes",
  sight: :ewes,
  text: "Thirty ewes are walking the fence in single file, looking for the end of it. Far behind them, a boy is calling.",
  options: [
    Option {
      label: "Send the dog round them",
      deed: "sent the dog round the ewes",
      story: "The dog turned thirty ewes like a page. The shepherd's boy gave me his dinner and his salve.",
      leaves: :nothing,
      temper: :kind,
      needs: :companion(:dog),
      effects: [:gain(:salve), :gain(:peaches), :strength(1)],
    },
    Option {
      label: "Turn them yourself",
      deed: "turned the ewes",
      story: "Spent three hours being outwitted by sheep. The boy paid me with his grandfather's fiddle, which he hates.",
      leaves: :nothing,
      temper: :bold,
      effects: [:gain(:fiddle), :strength(-2)],
    },
    Option {
      label: "Wait for the boy, and point",
      deed: "pointed the boy after his ewes",
      story: "Showed a boy which way his sheep went. He says his family has been following them for three generations.",
      leaves: :nothing,
      temper: :wary,
      effects: [:hear(:endless)],
    },
  ],
}

const colt = Scene {
  title: "A colt and a snake",
  sight: :colt,
  text: "A wild colt is backed against the wire, trembling. The coil of rope in front of it has a rattle on one end.",
  options: [
    Option {
      label: "Throw your blanket over the snake",
      deed: "threw a blanket on the snake",
      story: "Put my blanket over a rattlesnake and did not ask for it back. The colt ran for the wash, and showed me where it's shallow.",
      leaves: :nothing,
      temper: :kind,
      needs: :thing(:blanket),
      effects: [:lose(:blanket), :hear(:ford), :strength(1)],
    },
    Option {
      label: "Catch it behind the head",
      deed: "grabbed the rattlesnake",
      story: "Caught a rattlesnake very nearly behind the head. Lay feverish by its hole, next to a dead man's dollar.",
      leaves: :nothing,
      temper: :bold,
      effects: [:scar(:snakebite), :strength(-2), :gain(:dollar)],
    },
    Option {
      label: "Trust the salve, and wade in",
      deed: "trusted the salve",
      story: "Kicked the snake clear and let the salve see to the rest. The colt's mother led me to water.",
      leaves: :nothing,
      temper: :bold,
      needs: :thing(:salve),
      effects: [:lose(:salve), :water(3), :hear(:spring)],
    },
    Option {
      label: "Keep still until it leaves",
      deed: "outwaited the rattlesnake",
      story: "The colt, the snake and I kept still for two hours in the sun. The snake had another appointment.",
      leaves: :nothing,
      temper: :wary,
      effects: [:water(-1)],
    },
  ],
}
