// The mornings that the weather brings. Every rider meets these on the same day.
import ../rules/scene { Option, Retelling, Scene }

pub const scenes: List<Scene> = [grass_fire, dry_tank, dust_wall, flood, lightning, frozen_man]

const grass_fire = Scene {
  title: "Fire in the grass",
  cue: :weather(:wind),
  sight: :fire,
  text: "The wind has found a spark somewhere and is bringing it to you. Between you and the fire stands a homestead's only haystack.",
  options: [
    Option {
      label: "Beat it out with your blanket",
      deed: "beat out the grass fire",
      story: "Fought a fire with a blanket until there was no more of either. The family filled my canteen and found me a slicker.",
      retelling: Retelling {
        when: :water_below(3),
        words: "Fought a fire with a blanket until there was no more of either. The family spared me what water they hadn't thrown at it, and found me a slicker.",
      },
      leaves: :sight(:haystack),
      legacy: "One homestead had hay that winter.",
      temper: :kind,
      needs: :thing(:blanket),
      effects: [:lose(:blanket), :water(3), :gain(:slicker)],
    },
    Option {
      label: "Ride straight through it",
      deed: "rode through the fire",
      story: "Rode through the fire to where it had already been. Something glittered in the burnt ground.",
      temper: :bold,
      effects: [:scar(:burn), :gain(:opal), :strength(-1)],
    },
    Option {
      label: "Go the long way round",
      deed: "went round the fire",
      story: "Went eleven miles round a fire. Didn't see what became of the haystack. Saw the smoke change color.",
      legacy: "The homestead with the haystack was for sale by spring.",
      temper: :wary,
      effects: [:water(-1)],
    },
  ],
}

const dry_tank = Scene {
  title: "The windmill has stopped",
  cue: :weather(:heat),
  sight: :windmill,
  text: "You were counting on this tank, and there's a lizard asleep in the bottom of it. The air shakes. Something is jammed, up top.",
  options: [
    Option {
      label: "Make for the split rock",
      deed: "made for the split rock",
      story: "The split rock was where I'd heard it was, and so was the water. Lay in it with my boots on.",
      temper: :kind,
      needs: :news(:spring),
      effects: [:water(6), :strength(2)],
    },
    Option {
      label: "Climb the tower",
      deed: "climbed the windmill",
      story: "Cleared the windmill of somebody's parasol. It started at once, with my hand in it. The water was very good.",
      leaves: :sight(:turning_windmill),
      temper: :bold,
      effects: [:water(3), :gain(:parasol), :scar(:cut_palm), :strength(-1)],
    },
    Option {
      label: "Lie in the tank's shade till noon is past",
      deed: "lay up by the dry tank",
      story: "Shared the shade of a dry tank with a lizard. We both kept our mouths shut.",
      temper: :wary,
      effects: [:strength(1)],
    },
  ],
}

const dust_wall = Scene {
  title: "A wall of dust",
  cue: :weather(:dust),
  sight: :walker,
  text: "The next county is arriving by air. Just before it closes over, you see someone small out in the open, walking the wrong way.",
  options: [
    Option {
      label: "Hold up your lantern",
      deed: "held up the lantern in the dust",
      story: "Stood with the lantern up until a girl walked out of the dust to it. Her mother gave me all the water I could carry.",
      legacy: "A girl grew up who always leaves a lamp in the window.",
      temper: :kind,
      needs: :thing(:lantern),
      effects: [:water(6), :gain(:goggles)],
    },
    Option {
      label: "Go in after them",
      deed: "went into the dust",
      story: "Found a girl in the dust by falling over her. She had been out looking for a goat, and says that I can keep it.",
      retelling: Retelling {
        when: :has(:goat),
        words: "Found a girl in the dust by falling over her. She had been out looking for a goat, and said that I could keep it. That made a second goat, which met the first and didn't stay.",
      },
      legacy: "A girl grew up who tells people that she was once tripped over by an angel.",
      temper: :bold,
      effects: [:scar(:cough), :strength(-1), :join(:goat)],
    },
    Option {
      label: "Hold on to the wire and shout",
      deed: "held the wire and shouted",
      story: "Held the fence and shouted until my voice went. Afterward there were small tracks along the wire, going home.",
      temper: :wary,
      effects: [:water(-1)],
    },
  ],
}

const flood = Scene {
  title: "The wash is running",
  cue: :weather(:rain),
  sight: :flood,
  text: "Yesterday this was a road. Now it's brown and loud, and the fence goes into it and comes out on the other side.",
  options: [
    Option {
      label: "Cross at the dead cottonwood",
      deed: "forded at the cottonwood",
      story: "Crossed at the cottonwood, barely wet to the stirrup. A slicker had washed up in its roots.",
      temper: :kind,
      needs: :news(:ford),
      effects: [:gain(:slicker), :strength(1)],
    },
    Option {
      label: "Swim the horse across",
      deed: "swam the wash",
      story: "Swam the wash and met a tree halfway. There was a gray mule on it, who came ashore with me.",
      retelling: Retelling {
        when: :has(:mule),
        words: "Swam the wash and met a tree halfway. There was a second gray mule on it, who came ashore with me and didn't stay.",
      },
      temper: :bold,
      effects: [:scar(:cracked_rib), :strength(-2), :join(:mule)],
    },
    Option {
      label: "Wait for it to drop",
      deed: "waited out the flood",
      story: "Watched most of a house go by, and then its mail. Fished out one letter that could still be read.",
      temper: :wary,
      effects: [:gain(:letter)],
    },
  ],
}

const lightning = Scene {
  title: "The wire is humming",
  cue: :weather(:storm),
  sight: :shack,
  text: "Blue fire stands on every barb, and on your horse's ears. There's an empty shack ahead, and a strand is down that you're paid to mend.",
  options: [
    Option {
      label: "Mend it anyway",
      deed: "mended wire in the lightning",
      story: "Took hold of the wire and woke up thirty feet away, with a fern drawn down my arm. For a moment I felt the whole fence. It doesn't stop.",
      temper: :bold,
      effects: [:scar(:fern), :strength(-2), :hear(:endless)],
    },
    Option {
      label: "Get down in the shack",
      deed: "hid from the lightning",
      story: "Sat out the lightning in a shack. Whoever lived there left a lantern on the hook, and the calendar at June.",
      temper: :wary,
      effects: [:gain(:lantern)],
    },
    Option {
      label: "Drive the cattle off the fence",
      deed: "drove the cattle off the wire",
      story: "Moved forty head off the wire a minute before it lit. A yellow dog turned up to help, and stayed.",
      retelling: Retelling {
        when: :has(:dog),
        words: "Moved forty head off the wire a minute before it lit. A second yellow dog turned up to help mine, and didn't stay.",
      },
      temper: :kind,
      needs: :strength(3),
      effects: [:strength(-2), :join(:dog)],
    },
  ],
}

const frozen_man = Scene {
  title: "A man, nearly frozen",
  cue: :weather(:frost),
  sight: :stranger,
  text: "The wire is furred with white, and so is the prospector standing beside it. He's afraid that if he sits down, that will be that.",
  options: [
    Option {
      label: "Give him your blanket",
      deed: "gave the prospector the blanket",
      story: "Put my blanket round a prospector. When his hand thawed open there was an opal in it, and he wouldn't take it back.",
      legacy: "A prospector lived to find nothing for eleven more years.",
      temper: :kind,
      needs: :thing(:blanket),
      effects: [:lose(:blanket), :gain(:opal)],
    },
    Option {
      label: "Burn a Company fence post",
      deed: "burned a fence post",
      story: "Burned a post, which is a firing offense. The prospector says that there's no Company left to do the firing.",
      temper: :bold,
      effects: [:hear(:sold), :strength(1)],
    },
    Option {
      label: "Walk him up and down till sunrise",
      deed: "walked the prospector warm",
      story: "Walked a man up and down until the sun took over. He talked the whole time, about water and the stars.",
      temper: :wary,
      effects: [:hear(:spring), :hear(:comet), :strength(-1)],
    },
  ],
}
