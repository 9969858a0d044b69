// Every scene there is. A history names a scene by its place in this list.
import ../rules/scene { Scene }
import ./strays

pub const scenes: List<Scene> = strays.scenes
