#!/usr/bin/env python3
"""Plants mistakes one at a time in a copy of the project, and checks that each is caught.

Run it from the project's top. With a word, it plants only the mistakes whose names have that word.
"""
import shutil
import subprocess
import sys
import tempfile
from pathlib import Path

PROVE = ["prove"]


def tests(module, only=None):
    return ["test", f"site/src/{module}.tests"] + (["--only", only] if only else [])


# Each has a name, the check that should catch it, its module, the right code and the wrong code.
MISTAKES = [
    # Counting and moving water and dye.
    ("dye is rounded down", PROVE, "liquid", "2 * dye * part + whole", "2 * dye * part"),
    ("blue is counted as red", PROVE, "liquid", ":blue => @blue", ":blue => @red"),
    ("soaking moves nothing", PROVE, "ledger",
     "@hollows[hollow], units)", "@hollows[hollow], min(units, 0))"),
    ("a drip comes from the first part", PROVE, "ledger", "@pores[pore].give", "@pores[0].give"),
    ("a drain goes to the first pool", PROVE, "ledger",
     "@hollows[to] = @hollows[to].plus", "@hollows[0] = @hollows[0].plus"),
    ("a part catches half a drop", PROVE, "ledger",
     "units = @drops[drop].liquid.water", "units = @drops[drop].liquid.water / 2"),
    ("the first drop lands in place of another", PROVE, "ledger",
     "landed = @drops.swap_remove(drop)", "landed = @drops.swap_remove(0)"),

    # Pore space and suction.
    ("a shape gives too much space", tests("world"), "body", "- 0.3) / 0.62", "- 0.28) / 0.62"),
    ("pores are fitted in every other tick", PROVE, "seepage",
     "      fit_pores(edit world, body, part)",
     "      if world.ticks % 2 == 0 { fit_pores(edit world, body, part) }"),
    ("bodies move after the pores are fitted", PROVE, "world",
     "  rain.tick(edit self)", "  rain.tick(edit self)\n  @move_bodies()"),
    ("a sack has pore space", PROVE, "body", "{ return 0 }", "{ return 1 }"),
    ("a higher part has a lower head", PROVE, "pore",
     "height * head_per_pixel - @suction()", "-height * head_per_pixel - @suction()"),
    ("medium pulls less than coarse", PROVE, "pore", '"Medium"   | 260', '"Medium"   | 100'),
    ("suction is a tenth too weak", PROVE, "pore",
     "@grain.pull * @room() }", "@grain.pull * @room() * 9 / 10 }"),

    # Water in the sponges: soaking, wicking, crossing and dripping.
    ("a sponge soaks water into another", PROVE, "seepage",
     "ledger.soak(pore_of(body,", "ledger.soak(pore_of(0,"),
    ("a sponge soaks far above a pool", tests("hand"), "seepage",
     "part_size * 0.6", "part_size * 1.6"),
    ("water wicks into the next sponge", PROVE, "seepage",
     "pore, pore + columns,", "pore, pore + columns + 1,"),
    ("water wicks from the end of a row to the start of the next", tests("seepage"), "seepage",
     "part % columns < columns - 1", "part < part_count - 1"),
    ("wicking along a sponge ignores height", tests("seepage"), "seepage",
     "heights[part + 1] - heights[part]", "0"),
    ("wicking down a sponge ignores height", tests("seepage"), "seepage",
     "heights[part + columns] - heights[part]", "0"),
    ("water comes back uphill", PROVE, "seepage", "trade(b, a, -rise,", "trade(b, a, rise,"),
    ("crossing ignores height", tests("seepage"), "seepage",
     "height_of(there) - height_of(here)", "0 * (height_of(there) - height_of(here))"),
    ("a sponge drips another's water", PROVE, "seepage",
     "ledger.drip(pore_of(body,", "ledger.drip(pore_of(0,"),
    ("a sponge drips under water", tests("seepage"), "seepage",
     "and is_in_air", "and (is_in_air or slack > 0.0)"),

    # Drops, puddles and pools.
    ("an opening sponge ignores drops", tests("rain"), "rain",
     "< seepage.gulp_reach", "< 0.0 * seepage.gulp_reach"),
    ("a drop always goes to a sponge's first part", tests("rain"), "rain",
     "world.bodies[sponge].nearest_part(at)", "0"),
    ("a sponge catches its own drops", tests("rain"), "rain",
     "i == flight.source or ", ""),
    ("puddles don't spread", tests("rain"), "rain", "lead / 40", "0"),
    ("puddles spread only to the right", tests("rain"), "rain",
     "[puddle - 1, puddle + 1]", "[puddle + 1]"),
    ("a full pool keeps half of its excess", PROVE, "rain",
     "Int(Pool.river), excess)", "Int(Pool.river), excess / 2)"),
    ("the river rises over its banks", PROVE, "land", "= 52_000", "= 32_000"),
    ("the bowl is emptied into the red pool", tests("page/table", "emptied"), "play",
     "Int(Pool.river), units", "Int(Pool.red), units"),

    # The bodies' shapes, and how they meet.
    ("a snagged sponge stretches without limit", tests("controls", "snags"), "body",
     "longest_fiber = 88.0", "longest_fiber = 880.0"),
    ("a sponge's parts can wind into a knot", tests("body"), "body",
     "heading(1.2)", "heading(3.1)"),
    ("a sponge that's upside down spreads at its top", tests("world"), "sponge",
     "down.y * down.y.abs()", "down.y * down.y"),
    ("a slumped sponge's foot sticks to the grass", tests("world"), "body",
     "before[i]).turned(axis)", "before[i]).turned(axis) * 0.0"),
    ("an empty sack floats", tests("world", "sinks"), "world", "0.4 * F64(body", "1.4 * F64(body"),
    ("sponges touch across a gap", tests("contact"), "contact",
     "distance_to(other, point) > touching_gap", "distance_to(other, point) > 2.0 * touching_gap"),
    ("a touch names the wrong part", tests("contact"), "contact",
     "other.nearest_part(body.part_center(rim_parts[side]))", "rim_parts[side]"),
    ("a wall slips in between two nodes", tests("contact"), "contact",
     "nodes[b].at, 0.5)", "nodes[b].at, 0.0)"),
    ("hooked sponges aren't parted", tests("contact"), "contact",
     "body.is_gripped() or", "not body.is_gripped() or"),

    # What a body weighs.
    ("a sponge's weight leaves out its last part", PROVE, "world",
     "pore_of(body, part_count))", "pore_of(body, part_count - 1))"),
    ("half of a sponge's water weighs nothing", PROVE, "body",
     "own + @water +", "own + @water / 2 +"),
    ("salt weighs nothing in a sponge", PROVE, "world",
     "{ @ledger.sacks[sack.number] } else { held.salt }\n}", "{ @ledger.sacks[sack.number] } else { 0 }\n}"),

    # What counts as his load.
    ("a sponge balances on what's beside it", tests("basket"), "basket",
     "longest_overhang = 30.0", "longest_overhang = 90.0"),
    ("a sponge can't be wedged between others", tests("basket"), "basket",
     "(can_be_wedged or offset <", "(can_be_wedged and offset <"),
    ("a sponge can't hang from the rim", tests("basket"), "basket",
     "[0.5, touching_gap]", "[touching_gap]"),
    ("the ground holds nothing up", tests("basket"), "basket",
     "supports.push(Support { footing: :elsewhere, offset })", "continue"),
    ("a sponge rests on what's furthest from its middle", tests("basket"), "basket",
     ".min_by(support", ".max_by(support"),
    ("the sponge in the hand is a load", tests("basket"), "basket",
     "world.is_held_up(index)", "world.is_held_up(-1)"),
    ("a propped sponge is judged by his bent knees", tests("basket"), "basket",
     "floor.y - world.donkey.crouch", "floor.y"),
    ("a sponge that leans on the rim works his knees", tests("basket", "wedged"), "basket",
     "support.footing == :basket)", "support.footing == :body(-1))"),
    ("a tossed sponge drops out of his load", PROVE, "ride", "patience = 24", "patience = 4"),
    ("a sponge that dropped out counts again too soon", PROVE, "ride",
     ":left_out(half_second)", ":left_out(half_second - 1)"),
    ("the load is weighed twice in a tick", PROVE, "world",
     "  basket.weigh_load(edit self)", "  basket.weigh_load(edit self)\n  basket.weigh_load(edit self)"),

    # His knees, his legs and his words.
    ("his knees wobble at 5 kg", tests("basket"), "donkey", "..59_500", "..49_500"),
    ("he lies with his legs splayed", tests("paint/animal"), "paint/animal",
     "is_fore), donkey.fold)", "is_fore), 0.0)"),
    ("he takes a sack of salt for a sponge", tests("basket", "fable"), "basket",
     "if body.is_sack() { continue }", "if body.weight() < 0 { continue }"),
    ("he asks for a sponge with 10 g in it to be wrung", PROVE, "basket",
     "worth_wringing = 100", "worth_wringing = 10"),

    # Carrying, and the pegs.
    ("a drag leaves a gap beside the pointer", tests("controls", "however far"),
     "controls", "hand.carry_to(edit world, at)", "hand.carry_to(edit world, at + xy(60.0, 0.0))"),
    ("a right click takes a sponge", tests("page/carrying", "right click"), "play",
     "event.button != 0", "event.button < 0"),
    ("a peg glows from far off", tests("paint/props"), "pegs", "reach = 20.0", "reach = 120.0"),
    ("a sweep from the basket shoves the stack", tests("hand", "sweep"), "hand",
     "world.rides[chosen].is_counted()", "false"),
    ("a hand that's stuck stays stuck", tests("hand", "after a pause"), "hand",
     "patience = 10", "patience = 1000"),
    ("the basket's floor holds back what's wanted on the grass", tests("hand", "whatever he"),
     "basket", "blanket_depth = 60.0", "blanket_depth = 600.0"),
    ("what's let go in front shoves what's behind it", tests("hand", "in front"), "passing",
     "    if world.is_held_up(index) { return }", "    if not world.is_held_up(index) { continue }"),
    ("a sack sticks on the river's bank", tests("hand", "bank"), "contact",
     "{ 0.0 } else { usual_friction }", "{ 0.9 } else { usual_friction }"),
    ("a sponge's middle chooses its pool", tests("hand", "by its end"), "steering",
     "land.pool_at(hold.target.x)", "land.pool_at(goal.x)"),
    ("a peg leaves a knocked sponge jammed", tests("pegs", "knocked"), "pegs",
     "patience = 60", "patience = 6000"),

    # Packing his load.
    ("packing leaves what's let go inside another", tests("stowing", "goes back"), "stowing",
     "i != index and contact", "i < 0 and contact"),
    ("packing lets what's moved topple out", tests("stowing", "anywhere on"), "stowing",
     "brink = half_width - 10.0", "brink = half_width + 1000.0"),
    ("packing leaves one wedged and uncounted", tests("stowing", "wedged above"), "stowing",
     "landing_ticks = 2 *", "landing_ticks = 20 *"),
    ("packing waits until a nudge is over", tests("stowing", "tip off"), "stowing",
     "steady_load = 3", "steady_load = 0"),
    ("packing takes back what's carried out", tests("stowing", "thrown"), "stowing",
     "longest_nudge = 100.0", "longest_nudge = 900.0"),
    ("packing takes back what's thrown", tests("stowing", "thrown"), "stowing",
     "well_inside = 60.0", "well_inside = 0.0"),
    ("packing catches what's dropped from elsewhere", tests("stowing", "elsewhere"), "stowing",
     "is none and not body.is_in_front", "is none and not body.is_in_front and x < 0.0"),
    ("packing pulls on the one in the hand", tests("stowing", "follows the hand"), "stowing",
     "berth.body != chosen", "berth.body != -1"),
    ("packing puts one inside a stack under him", tests("stowing", "stack under"), "stowing",
     "xy(floor.x, top)", "xy(floor.x, max(top, floor.y))"),
    ("packing ends inside the one in the hand", tests("stowing", "packed round"), "passing",
     "  if not world.stowage.berths.is_empty() { return true }\n", ""),
    ("packing is stopped by the basket's side", tests("stowing", "leans on the rim"), "basket",
     " and not world.stowage.is_packing(i)", ""),
    ("packing leaves out what's perched past the side", tests("stowing", "perched"), "stowing",
     " or world.rides[i].is_counted_and_aboard()", ""),
    ("packing drops his load for a moment", tests("stowing", "goes back"), "basket",
     "  if world.stowage.is_packing(index) { return :basket }\n", ""),

    # Melting the salt.
    ("salt stays behind when its water leaves", PROVE, "liquid",
     "share(@salt, water, @water)", "max(0, @salt - (@water - water) * full_strength)"),
    ("water stops at a fifth of its weight in salt", PROVE, "liquid",
     "{ @water * full_strength - @salt }", "{ @water * 800 - @salt }"),
    ("salt melts too slowly for one trip", tests("melting"), "melting", "= 7 *", "= 4 *"),
    ("salt melts into the wrong part", tests("melting"), "melting",
     "(other, part) = touch.met_by(index) else continue",
     "(other, _) = touch.met_by(index) else continue\n    (_, part) = touch.met_by(other) else continue"),
    ("melting salt can't be seen", tests("page/salt", "seen"), "paint/sacks",
     "size = 4.0 *", "size = 0.0 *"),

    # Filling the sacks.
    ("filling leaves the salt in the sponges too", PROVE, "ledger",
     "pore => pore.without_salt()", "pore => pore"),
    ("filling works while he's on his way home", PROVE, "world",
     "  @donkey.errand == :resting and", "  @donkey.errand != :kneeling and"),
    ("filling waits until both sacks have lost salt", PROVE, "world", "sacks.any(", "sacks.all("),
    ("filling tosses what's on a sack", tests("basket", "filled"), "sack",
     "swelling_seconds = 1.5", "swelling_seconds = 0.1"),
    ("filling takes three seconds to show", tests("world", "swells"), "sack",
     "swelling_seconds = 1.5", "swelling_seconds = 3.0"),
    ("filling can't be done by a second finger", tests("page/filling", "second"), "toolbar",
     "event.touch and", "event.pen and"),

    # The stars.
    ("salt that melts in the hand earns his star", tests("discoveries"), "melting",
     "world.rides[index].is_counted()", "world.rides[index].is_counted() or index >= 0"),
    ("salt from his last trip counts", tests("discoveries"), "donkey", "  @salt_melted = 0\n", ""),

    # The keys.
    ("letting go of W doesn't end the wring", tests("page/gripping", "S and W"), "keys",
     "(event)] = :wring", "(event)] = :squeeze"),
    ("a key scrolls the page as it carries", tests("page/carrying", "scroll"), "keys",
     "  event.prevent_default()\n", ""),
    ("every key goes by its place", tests("keys"), "keys", "byte < 128", "byte < 1"),

    # The view.
    ("the view slides from further in than the strip", tests("page/panning", "wherever"), "camera",
     "side_strip = 24.0", "side_strip = 26.0"),
    ("the view slides for a drag that began in the strip", tests("page/panning", "wherever"), "controls",
     "side != camera.side_at(press.pointer.pixel)", "side != press.taken_to"),
    ("the view glides on under a drag", tests("page/panning", "on its way"), "controls",
     "  camera.stop()\n", ""),

    # The table and the gauge.
    ("the table leaves out falling water", tests("page/table", "in the air"), "figures",
     "ledger.in_drops().amount(stuff)", "0"),
    ("the table rounds salt up where there's least", PROVE, "figures", "lost.max()", "lost.min()"),
    ("the gauge shows half of the water", tests("page/gripping", "gauge"), "toolbar",
     "@held.water * 100 /", "@held.water * 50 /"),
]


def stet(arguments, folder):
    return subprocess.run(["stet", *arguments], cwd=folder, capture_output=True, text=True)


def try_mistake(folder, check, module, right, wrong):
    file = folder / "site" / "src" / f"{module}.stet"
    code = file.read_text()
    if code.count(right) != 1:
        return "NOT PLANTED, since the code has changed"
    if stet(check, folder).returncode != 0:
        return "NOT PLANTED, since its check fails already"

    file.write_text(code.replace(right, wrong))
    try:
        if stet(["check"], folder).returncode != 0:
            return "NOT PLANTED, since it doesn't compile"
        return "MISSED" if stet(check, folder).returncode == 0 else "caught"
    finally:
        file.write_text(code)


def main():
    word = sys.argv[1] if len(sys.argv) > 1 else ""
    outcomes = []
    with tempfile.TemporaryDirectory() as scratch:
        folder = Path(scratch) / "project"
        shutil.copytree(".", folder, ignore=shutil.ignore_patterns(".git", "tmp", "node_modules"))
        for name, *mistake in MISTAKES:
            if word in name:
                outcomes.append(try_mistake(folder, *mistake))
                print(f"{outcomes[-1]}: {name}", flush=True)

    print(f"{outcomes.count('caught')} of {len(outcomes)} were caught.")
    return 0 if outcomes.count("caught") == len(outcomes) else 1


if __name__ == "__main__":
    sys.exit(main())
