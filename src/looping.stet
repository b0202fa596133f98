// The player that shows every scene in turn, and then starts again.
import markup
import ./hovering
import ./motion { Scene, end_of, start_of }

// Each drawing has to be made for the scene beside it. A viewer that doesn't animate shows only the
// last.
pub fn play(scenes: [(Scene, Html)]) -> List<Html> {
  require scenes.size > 0

  if scenes.size == 1 { return [scenes[0].1] }

  last = scenes.size - 1
  wait = scenes[..last].sum(((scene, _)) => scene.length)
  scenes.map(((scene, drawing)) => {
    show = if scene.number == 0 {
      scene.show([motion.opening(), end_of(last)])
    } else {
      scene.show([end_of(scene.number - 1)])
    }

    if scene.number < last { return hovering.scene_group(scene, "{show}{drawing}") }

    hide = motion.set_for("display", "none", start_of(0), wait)
    "<g>{hide}{show}{drawing}</g>\n"
  })
}
