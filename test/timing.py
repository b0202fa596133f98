"""When things happen in a picture. Every time in these tests is in seconds."""

# A still comes first, and then each arrival's scene and its still.
STILL, SCENE, LAST_STILL = 4, 12, 8

# Times in an arrival's scene, all while the corridor is unfolded. The stepping picture stops at
# HALFWAY, and by BEFORE_FOLDING the distant doors have filled too.
BEFORE_WALKS, HALFWAY, AFTER_WALKS, BEFORE_FOLDING = 2.4, 5.2, 10.5, 10.8

# How long each half of a scene takes in the stepping picture.
HALF_LENGTHS = [HALFWAY, round(SCENE - HALFWAY, 6)]

# Times in each of those halves: just before anyone reaches a door, and after everyone has.
HALF_WALKS = [(4.7, 5.1), (1.7, 5.4)]


def scene_start(stage):
    """When the arrival that leads to this stage begins, in the first loop."""
    return (STILL + SCENE) * stage - SCENE


def loop_length(history):
    return (STILL + SCENE) * len(history) + LAST_STILL
