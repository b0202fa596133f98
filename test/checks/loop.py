"""The looping picture."""
from checks.cards import check_cards_are_clear, check_scene_cards, check_still_cards
from checks.corridor import check_corridor, check_no_jump, corridor_for
from checks.distance import check_distance_in_loop
from checks.formulas import check_formulas
from checks.walks import check_walks
from frames import SVG
from timing import BEFORE_FOLDING, BEFORE_WALKS, SCENE


def check_timing(scenes):
    """Expects the scenes to play in order and then again, each with its own animations."""
    for number, scene in enumerate(scenes):
        show = scene.find(SVG + "set[@id]")
        begin = f"scene{number - 1}.end" if number else f"0s;scene{len(scenes) - 1}.end"
        assert (show.get("id"), show.get("begin")) == (f"scene{number}", begin)
        for animation in scene.findall(".//*[@keyTimes]"):
            assert animation.get("begin") == f"scene{number}.begin"
            assert animation.get("dur") == show.get("dur")


def check_loop(picture, history, tags, traced):
    """Expects a still of each stage, and between them a scene that leads from one to the next."""
    scenes = picture.findall(SVG + "g")
    assert len(scenes) == 2 * len(history) + 1
    check_timing(scenes)
    for stage, still in enumerate(scenes[::2]):
        check_corridor(still, 0, history[:stage], tags, corridor_for(history, [stage], tags))
        check_still_cards(still, stage, history, tags, traced)

    for stage, scene in enumerate(scenes[1::2], 1):
        parts = corridor_for(history, [stage - 1, stage], tags)
        check_corridor(scene, BEFORE_WALKS, history[:stage - 1], tags, parts)
        check_corridor(scene, BEFORE_FOLDING, history[:stage], tags, parts)
        check_walks(scene, history[:stage], tags, parts)
        check_distance_in_loop(scene, history[stage - 1], parts[-1][1] + 1)
        check_scene_cards(scene, stage, history, tags, traced)
        check_cards_are_clear(scene)
        check_formulas(scenes[2 * stage], scene, history[:stage])
        check_no_jump(scene, 0, scenes[2 * stage - 2])
        check_no_jump(scene, SCENE, scenes[2 * stage])
