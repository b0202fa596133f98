// Hovering over a card gives only a room that it shows. Even what's transparent or faint catches
// the pointer, so a hidden card would give its room away.
//
// A still or a stop has no hidden card. A scene has two cards for each followed guest who walks, so
// either the whole scene lets the pointer through, or each card does while it isn't the one seen.
import markup
import ./motion { Scene }

// The group that holds a scene, and is hidden until its `content` shows it.
pub fn scene_group(scene: Scene, content: Html) -> Html {
  if scene.can_be_hovered {
    "<g display=\"none\">{content}</g>\n"
  } else {
    "<g display=\"none\" pointer-events=\"none\">{content}</g>\n"
  }
}

// Fades a new card in over the old one, between these times.
pub fn change_card(scene: Scene, old_card: Html, new_card: Html, from: Int, until: Int) -> Html {
  fade = scene.fade([(from, 0.0), (until, 1.0)])
  """
    <g>{ignore_pointer(scene, from, scene.length)}{old_card}</g>
    <g>{ignore_pointer(scene, 0, until)}{fade}{new_card}</g>
    """
}

fn ignore_pointer(scene: Scene, from: Int, until: Int) -> Html {
  if not scene.can_be_hovered { return "" }
  motion.set_for("pointer-events", "none", motion.start_of(scene.number).after(from), until - from)
}
