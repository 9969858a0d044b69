// Scenes that come only to a rider who has some thing or companion. These are how one small choice
// grows into another life, and why a trade can matter.
import ../rules/scene { Option, Retelling, Scene }

pub const scenes: List<Scene> = [ada, locked_shack, wedding, seep, holdup, walter, baby, old_owner]

const ada = Scene {
  title: "Ada Voss keeps bees",
  cue: :sequel(:thing(:letter)),
  sight: :hives,
  text: "The name on the gatepost is the name on your letter. She's gray now, and she is humming, and she hasn't seen you yet.",
  options: [
    Option {
      label: "Give her the letter",
      deed: "delivered Ada's letter",
      story: "Ada Voss read her letter twice, said “Well, he might have said so,” and went in to pack. She gave me salve and the run of the well.",
      legacy: "Ada Voss was married in the fall, nineteen years late.",
      temper: :kind,
      effects: [:lose(:letter), :gain(:salve), :water(6)],
    },
    Option {
      label: "Read it first",
      deed: "read Ada's letter",
      story: "Read the letter behind a hive, and was stung for it. It asks her to wait for him. I put it in the smoker.",
      legacy: "Ada Voss kept bees until she died, and never knew.",
      temper: :bold,
      effects: [:lose(:letter), :strength(-1)],
    },
    Option {
      label: "She looks happy. Ask only for water",
      deed: "kept Ada's letter",
      story: "Had water and honey from Ada Voss, who wants for nothing. The letter is still in my coat.",
      legacy: "Ada Voss went on being happy, as far as anyone could tell.",
      temper: :wary,
      effects: [:water(2), :strength(1)],
    },
  ],
}

const locked_shack = Scene {
  title: "Line shack number nine",
  cue: :sequel(:thing(:key)),
  sight: :shack,
  text: "It has the only padlock in two hundred miles, and the padlock is brass. Riders say that the Company keeps the plans in here.",
  options: [
    Option {
      label: "Try your key",
      deed: "unlocked shack nine",
      story: "The key fit. Inside were a slicker, a spyglass, and a map of the fence that is pasted end to end in a ring.",
      temper: :bold,
      effects: [:lose(:key), :gain(:slicker), :gain(:spyglass), :hear(:endless)],
    },
    Option {
      label: "Leave it open for the next rider",
      deed: "left shack nine open",
      story: "Unlocked shack nine, slept an hour in a real bed, and threw the padlock as far as I could.",
      legacy: "Riders still sleep in shack nine.",
      temper: :kind,
      effects: [:lose(:key), :strength(3)],
    },
    Option {
      label: "Some things are locked for a reason",
      deed: "left shack nine locked",
      story: "Drank from the rain barrel at shack nine and let the door be. Something inside was ticking, four minutes slow.",
      temper: :wary,
      effects: [:water(2)],
    },
  ],
}

const wedding = Scene {
  title: "A wedding with no music",
  cue: :sequel(:thing(:fiddle)),
  sight: :campfire,
  text: "Two families are standing round a fire in their good clothes. The fiddler never came. Forty heads turn toward your saddle.",
  options: [
    Option {
      label: "Play, God help them",
      deed: "played at the wedding",
      story: "Played the one tune I know for five hours. They danced it as a waltz, a reel and a march, and passed the hat.",
      legacy: "There's a couple who think that tune is the only one there is.",
      temper: :bold,
      effects: [:gain(:dollar), :water(2), :strength(-1)],
    },
    Option {
      label: "Make them a present of it",
      deed: "gave the bride the fiddle",
      story: "Gave the fiddle to the bride, who turned out to be able to play. They sent me off with a blanket from the presents.",
      temper: :kind,
      effects: [:lose(:fiddle), :gain(:blanket), :strength(2)],
    },
    Option {
      label: "Say that you're only carrying it",
      deed: "wouldn't play at the wedding",
      story: "Stood at the back of a silent wedding and ate. The talk was all of the railroad.",
      temper: :wary,
      effects: [:hear(:railroad), :strength(1)],
    },
  ],
}

const seep = Scene {
  title: "A patch of wet ground",
  cue: :sequel(:thing(:stones)),
  sight: :rock,
  text: "Under a leaning rock, the earth is dark and cool for about the size of a door. The apricot stones click in your pocket.",
  options: [
    Option {
      label: "Plant them",
      deed: "planted the apricot stones",
      story: "Planted five apricot stones, and gave them a drink that I could have used.",
      retelling: Retelling {
        when: :water_below(1),
        words: "Planted five apricot stones without a drink, having none for them or for me.",
      },
      legacy: "There are apricots under a leaning rock now, and nobody knows why.",
      temper: :kind,
      effects: [:lose(:stones), :water(-1), :strength(2)],
    },
    Option {
      label: "Dig it out for the water",
      deed: "dug out the seep",
      story: "Dug the seep down to gravel and filled up. There was color in the gravel. The ground was dry when I left.",
      retelling: Retelling {
        when: :water_below(3),
        words: "Dug the seep down to gravel, and got less than I had room for. There was color in the gravel. The ground was dry when I left.",
      },
      legacy: "Nothing grows under the leaning rock.",
      temper: :bold,
      effects: [:water(3), :gain(:opal), :strength(-1)],
    },
    Option {
      label: "Save them for ground of your own",
      deed: "saved the apricot stones",
      story: "Wet my neckerchief at a seep and kept the stones. They'll want somebody who is staying.",
      temper: :wary,
      effects: [:water(1)],
    },
  ],
}

const holdup = Scene {
  title: "Word of your opal has spread",
  cue: :sequel(:thing(:opal)),
  sight: :stranger,
  text: "The man in the trail has a flour sack over his face and a shotgun that is older than he is. He says please.",
  options: [
    Option {
      label: "You saw him an hour ago, by spyglass",
      deed: "got behind the robber",
      story: "Came up behind a robber and asked who we were waiting for. He gave me his lunch.",
      temper: :wary,
      needs: :thing(:spyglass),
      effects: [:gain(:peaches)],
    },
    Option {
      label: "Ask when he last ate",
      deed: "fed the robber",
      story: "Split a can of peaches with a robber, who had to take the sack off to eat. He's fifteen. He left me his goggles.",
      legacy: "The robber became a grocer.",
      temper: :kind,
      needs: :thing(:peaches),
      effects: [:lose(:peaches), :gain(:goggles), :strength(1)],
    },
    Option {
      label: "Let him have it",
      deed: "gave up the opal",
      story: "Handed over a year's wages. He cried, and made me take his mule, so that it wouldn't be stealing.",
      retelling: Retelling {
        when: :has(:mule),
        words: "Handed over a year's wages. He cried, and made me take his mule, so that it wouldn't be stealing. That made a second mule, which knew its way home and didn't stay.",
      },
      temper: :kind,
      effects: [:lose(:opal), :join(:mule)],
    },
    Option {
      label: "Bet that it isn't loaded",
      deed: "rode at the shotgun",
      story: "It was loaded, with rock salt. I still have the opal, and will be standing up to eat.",
      temper: :bold,
      effects: [:scar(:limp), :strength(-2)],
    },
  ],
}

const walter = Scene {
  title: "Walter",
  cue: :sequel(:companion(:crow)),
  sight: :campfire,
  text: "An old man is cooking for one. The crow says “Evening, Walter,” in a woman's voice, and he drops the pan.",
  options: [
    Option {
      label: "Leave the crow with him",
      deed: "gave Walter back his crow",
      story: "It's his wife's voice. She has been gone six years. I left the two of them talking, and he gave me her parasol.",
      legacy: "Walter is told good evening at all hours.",
      temper: :kind,
      effects: [:leave(:crow), :gain(:parasol), :strength(2)],
    },
    Option {
      label: "Let the crow decide",
      deed: "let the crow choose",
      story: "Stayed to supper and let the crow choose. It said good night to him very gently, and came with me.",
      temper: :bold,
      effects: [:strength(1), :hear(:comet)],
    },
    Option {
      label: "Say that he misheard",
      deed: "told Walter he misheard",
      story: "Told an old man that it was only a crow. He said that he supposed it was.",
      legacy: "Walter looks up whenever a crow goes over.",
      temper: :wary,
    },
  ],
}

const baby = Scene {
  title: "Twins, and no milk",
  cue: :sequel(:companion(:goat)),
  sight: :wagon,
  text: "You hear the wagon before you see it. The father has been trying them on coffee. He looks at your goat as if she had wings.",
  options: [
    Option {
      label: "Give them the goat",
      deed: "gave the twins the goat",
      story: "Left the goat with a pair of twins. Their father had nothing to give me but his fiddle, and wouldn't be stopped.",
      legacy: "Both twins lived, and one is named for the goat.",
      temper: :kind,
      effects: [:leave(:goat), :gain(:fiddle)],
    },
    Option {
      label: "Ride with them as far as town",
      deed: "saw the twins to town",
      story: "Went fourteen miles off the fence to see two babies to town, milking as I went. There was a wire waiting from my sister.",
      temper: :bold,
      effects: [:strength(-2), :hear(:niece), :water(2)],
    },
    Option {
      label: "Leave them milk, and your peaches",
      deed: "left the twins the peaches",
      story: "Left milk for the twins and peaches for their father, who needed it more. He told me where to cross the wash.",
      temper: :kind,
      needs: :thing(:peaches),
      effects: [:lose(:peaches), :hear(:ford), :strength(2)],
    },
    Option {
      label: "Fill their bottles and go",
      deed: "filled the twins' bottles",
      story: "Filled two bottles. It was quiet for the first mile after.",
      temper: :wary,
      effects: [:water(-1)],
    },
  ],
}

const old_owner = Scene {
  title: "Someone knows your dog",
  cue: :sequel(:companion(:dog)),
  sight: :walker,
  text: "A girl has been walking the fence for nine days, calling “Biscuit.” The yellow dog looks at her, and then at you.",
  options: [
    Option {
      label: "“Go on, Biscuit.”",
      deed: "sent the dog home",
      story: "Her name is Biscuit. The girl gave me the peaches that she'd been saving for the reward.",
      legacy: "A dog called Biscuit goes down to the fence most evenings, and looks along it.",
      temper: :kind,
      effects: [:leave(:dog), :gain(:peaches), :strength(1)],
    },
    Option {
      label: "Buy the dog with father's watch",
      deed: "gave the watch for the dog",
      story: "The girl's family can't feed a dog, but could eat for a month on a watch. I tell time by the sun now.",
      retelling: Retelling {
        when: :has_spare(:watch),
        words: "The girl's family can't feed a dog, but could eat for a month on a watch. I had one to spare, and am still four minutes slow.",
      },
      temper: :bold,
      needs: :thing(:watch),
      effects: [:lose(:watch), :strength(1)],
    },
    Option {
      label: "Say that there are a lot of yellow dogs",
      deed: "lied about the dog",
      story: "Said that there are a lot of yellow dogs. The dog came with me, but walks farther off.",
      legacy: "A girl walked the fence for six more days.",
      temper: :wary,
      effects: [:strength(-1)],
    },
  ],
}
