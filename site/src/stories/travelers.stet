// People who are stranded along the fence, or say that they are.
import ../rules/scene { Option, Retelling, Scene }

pub const scenes: List<Scene> = [postman, widow, motorist, aeronaut, inspector, peddler, telephone]

const postman = Scene {
  title: "A postman on foot",
  sight: :walker,
  text: "His horse died on Tuesday. He has delivered everything since by walking, and there is one letter left, nineteen years late.",
  options: [
    Option {
      label: "Take the letter off his hands",
      deed: "took the postman's letter",
      story: "Took charge of a letter for one Ada Voss. The postman lay down on the spot and slept like a child.",
      temper: :kind,
      effects: [:gain(:letter)],
    },
    Option {
      label: "Put him on your horse and walk",
      deed: "walked so the postman could ride",
      story: "Walked nine miles so a postman could ride. He reads the postcards, and so had word of my sister.",
      temper: :bold,
      needs: :strength(3),
      effects: [:strength(-2), :hear(:niece), :gain(:slicker)],
    },
    Option {
      label: "Put salve on his feet",
      deed: "salved the postman's feet",
      story: "Used a whole tin on one postman. He gave me his slicker, and everything he knows about the road.",
      temper: :kind,
      needs: :thing(:salve),
      effects: [:lose(:salve), :gain(:slicker), :hear(:impostor), :hear(:spring)],
    },
    Option {
      label: "Just ask about the road ahead",
      deed: "asked the postman the way",
      story: "Got the road ahead from a postman, who has been robbed on it by a man in a good coat.",
      temper: :wary,
      effects: [:hear(:impostor), :hear(:ford)],
    },
  ],
}

const widow = Scene {
  title: "A wagon with three wheels",
  sight: :wagon,
  text: "A widow sits on the fourth, under a yellow parasol. She is moving an orchard west, in a jar, and has been here since Sunday.",
  options: [
    Option {
      label: "Wire the wheel back on",
      deed: "mended the widow's wheel",
      story: "Mended a wheel with a yard of the Company's fence. The widow counted five apricot stones into my hand.",
      leaves: :sight(:mended_wagon),
      legacy: "Somewhere west, an orchard came out of a jar.",
      temper: :kind,
      needs: :thing(:pliers),
      effects: [:gain(:stones), :water(1)],
    },
    Option {
      label: "Get your back under the axle",
      deed: "lifted the widow's wagon",
      story: "Held up a wagon while a widow put the wheel on. Something in my side went. She made me take her parasol.",
      leaves: :sight(:mended_wagon),
      temper: :bold,
      effects: [:gain(:parasol), :scar(:cracked_rib), :strength(-1)],
    },
    Option {
      label: "Sit with her until the stage comes",
      deed: "sat with the widow",
      story: "Sat with a widow until the stage came. Her husband surveyed this fence for thirty years, in one direction.",
      temper: :wary,
      effects: [:hear(:endless), :strength(1)],
    },
  ],
}

const motorist = Scene {
  title: "A motorcar, boiling",
  sight: :motorcar,
  text: "It is the first that you have seen, and it's dying of thirst. The driver has a suitcase full of railroad shares and no hat.",
  options: [
    Option {
      label: "Give the machine your water",
      deed: "watered the motorcar",
      story: "Poured two days' water into a machine. The driver gave me his goggles and the truth about the railroad.",
      temper: :kind,
      needs: :water(2),
      effects: [:water(-2), :gain(:goggles), :hear(:railroad)],
    },
    Option {
      label: "Take off the cap and have a look",
      deed: "opened the radiator",
      story: "Learned what is under the cap of a motorcar. The driver was sorry, and had salve, and a dollar.",
      temper: :bold,
      effects: [:scar(:burn), :gain(:salve), :gain(:dollar)],
    },
    Option {
      label: "Point him to the nearest town",
      deed: "left the motorist to walk",
      story: "Pointed a man toward town. When he was small enough, I unhooked one of his headlamps.",
      temper: :wary,
      effects: [:gain(:lantern)],
    },
  ],
}

const aeronaut = Scene {
  title: "A balloon on the wire",
  sight: :balloon,
  text: "Its anchor has caught the top strand. Forty feet up, a professor of astronomy asks politely what country this is.",
  options: [
    Option {
      label: "Cut her loose",
      deed: "cut the balloon loose",
      story: "Snipped one wire and a professor went up like a hymn. She dropped her spyglass to me, and shouted something about a comet.",
      leaves: :nothing,
      legacy: "There is a small comet named for a fence rider.",
      temper: :kind,
      needs: :thing(:pliers),
      effects: [:gain(:spyglass), :hear(:comet)],
    },
    Option {
      label: "Climb the anchor line",
      deed: "climbed up to the balloon",
      story: "Saw the fence from the air. It goes over the edge of the world both ways. Came down faster, with a borrowed parasol.",
      temper: :bold,
      effects: [:hear(:endless), :gain(:parasol), :scar(:limp), :strength(-1)],
    },
    Option {
      label: "Tell her, and stand well clear",
      deed: "stood clear of the balloon",
      story: "Told a professor where she was. She said a word, and threw out ballast, most of it canned.",
      temper: :wary,
      effects: [:gain(:peaches)],
    },
  ],
}

const inspector = Scene {
  title: "The inspector",
  sight: :stranger,
  text: "A man in a Company coat has lost his horse, and is sorry to say that your posts are crooked. There's a fine. A watch would cover it.",
  options: [
    Option {
      label: "Say that you know what he is",
      deed: "called the inspector's bluff",
      story: "Told the inspector what I'd heard. He ran, and left the coat, with someone's key in the pocket.",
      leaves: :nothing,
      temper: :bold,
      needs: :news(:impostor),
      effects: [:gain(:slicker), :gain(:key)],
    },
    Option {
      label: "Hand over the watch",
      deed: "paid the inspector's fine",
      story: "Paid a fine with father's watch. The receipt turns out to be somebody's letter.",
      temper: :kind,
      needs: :thing(:watch),
      effects: [:lose(:watch), :gain(:letter)],
    },
    Option {
      label: "Get down and discuss it",
      deed: "fought the inspector",
      story: "Discussed it with the inspector until one of us fell over. No real inspector has a left like that.",
      temper: :bold,
      effects: [:scar(:broken_nose), :strength(-1), :hear(:impostor)],
    },
    Option {
      label: "Straighten every post he points to",
      deed: "straightened the posts",
      story: "Straightened posts until the inspector got bored and left. He went the wrong way for the office.",
      leaves: :nothing,
      temper: :wary,
      effects: [:strength(-1), :hear(:impostor)],
    },
  ],
}

const peddler = Scene {
  title: "A peddler in the sand",
  sight: :wagon,
  text: "His cart is in to the hubs, so he has opened for business where it stands. You are the lunchtime rush.",
  options: [
    Option {
      label: "Spend your dollar",
      deed: "spent a dollar with the peddler",
      story: "Had the peddler's whole attention for a dollar. Came away with goggles, a parasol and a full canteen.",
      temper: :wary,
      needs: :thing(:dollar),
      effects: [:lose(:dollar), :gain(:goggles), :gain(:parasol), :water(6)],
    },
    Option {
      label: "Dig him out",
      deed: "dug out the peddler",
      story: "Dug out a peddler, who paid me in what he can't sell. Nobody out here buys apricot stones.",
      temper: :kind,
      effects: [:strength(-1), :gain(:stones)],
    },
    Option {
      label: "Cut cards with him: water against the fiddle",
      deed: "cut cards with the peddler",
      story: "Cut cards for a fiddle and lost twice before I won. It has three strings, which is two more than I can use.",
      retelling: Retelling {
        when: :water_below(2),
        words: "Cut cards for a fiddle on a bluff, staking more water than I had, and won before he found out. It has three strings, which is two more than I can use.",
      },
      temper: :bold,
      effects: [:water(-2), :gain(:fiddle)],
    },
  ],
}

const telephone = Scene {
  title: "The fence is ringing",
  sight: :telephone,
  text: "The ranches use the top wire for a telephone line. There's a box on a pole here, and whoever is calling has let it ring for an hour.",
  options: [
    Option {
      label: "Answer it",
      deed: "answered the telephone",
      story: "It was my sister, who had been trying every box on the line. I heard the baby sneeze from three hundred miles.",
      leaves: :sight(:quiet_telephone),
      legacy: "A girl three hundred miles off is told every year about the day the fence rang.",
      temper: :kind,
      effects: [:hear(:niece), :strength(2)],
    },
    Option {
      label: "Lift it gently, and only listen",
      deed: "listened in on the line",
      story: "Listened in on two ranchers. Learned who owns us, and where they water their stock without paying.",
      leaves: :sight(:quiet_telephone),
      temper: :wary,
      effects: [:hear(:sold), :hear(:spring)],
    },
    Option {
      label: "Pry open the coin box",
      deed: "pried open the telephone",
      story: "Opened the telephone with a knife, and my hand with the telephone. One dollar, and the lineman's key.",
      temper: :bold,
      effects: [:scar(:cut_palm), :gain(:dollar), :gain(:key)],
    },
  ],
}
