// Every scene there is. A history names a scene by its place in this list.
import ../rules/scene { Scene }
import ./sequels
import ./storms
import ./strays
import ./travelers

pub const scenes: List<Scene> = strays.scenes + travelers.scenes + storms.scenes + sequels.scenes
