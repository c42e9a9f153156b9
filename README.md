# struts
A Stet package that grows a flat frame the way bone grows. Give it joints, candidate struts, supports, sets of loads and a budget of material. It thickens the struts that work hard, prunes those that fade, and returns what survives.

Add it to your program with `stet add DIR bone/struts`, where DIR is this folder.

```stet
import bone/struts { Lattice, Load, Support, Vector }

fn main() {
  // In a grid of 5 by 3, the joint at (x, y) is number 5 * y + x.
  var lattice = Lattice.grid(5, 3)
  lattice.supports = [Support { joint: 0 }, Support { joint: 10 }]
  lattice.load_sets = [[Load { joint: 9, force: Vector { x: 0.0, y: -1.0 } }]]

  frame = struts.grow(lattice, 10_000)
  for member in frame.members {
    tension = member.tensions[0].to_fixed(2)
    Console.print("{member.from} to {member.to}: {member.units} units, tension {tension}")
  }

  Console.print("stiffness: {frame.history.map(stage => stage.stiffness.round())}")
}
```

The demo draws a bracket, a bridge and a tree:

    stet build demo/main.stet -o tmp/demo && tmp/demo > tmp/frames.svg

## What you give
| | |
|-|-|
| `Lattice { joints, struts, supports, load_sets }` | Joints are Vectors, and are named by their positions in the list. `Lattice.grid(columns, rows, reach = 2)` lays out joints and struts for you. |
| `Strut { from, to }` | A candidate between two joints. |
| `Support { joint, hold }` | The hold is `:pin` (the default), `:rolls_along_x` or `:rolls_along_y`. |
| `Load { joint, force }` | The loads in a set act together. The sets act one at a time, and the frame grows to suit them all. |
| `budget` | Whole units of volume, at least one for each candidate. Give ten or more each, or rounding will cost stiffness. |

`grow(lattice, budget, fade_below = 0.02, max_rounds = 2000)` does the whole job. A strut fades once its force is less than `fade_below` of the average member's. Try 0.2 for fewer, bolder members. Much more than that costs a lot of stiffness.

To animate it, make `var growth = struts.Growth(lattice, budget)`, and draw `growth.frame` after each `growth.step()`.

## What you get
| | |
|-|-|
| `frame.members` | Each has its `strut` number, `from`, `to`, `length`, `units` and `thickness()`. `tensions` has a force for each load set, negative for compression, and `effort()` is the root of the sum of their squares. |
| `frame.history` | The `stiffness` and `member_count` at the start, and after each round. For one load, stiffness is its force over how far it sags. |
| `frame.is_settled()` | False if the frame was still changing when the rounds ran out. |

Or it fails with a `Refusal`, which prints as a sentence:

| | |
|-|-|
| `:loose(Loose { load_sets, free_joints })` | The lattice can't carry those sets, and those joints move freely. |
| `:flawed(flaw)` | A joint doesn't exist, a number isn't finite, or a strut has no length. |
| `:nothing_to_carry` | No load strains any strut. |
| `:budget_too_small(least)` | There are fewer units than struts. |
| `:beyond_precision` | The sizes are too extreme for 64-bit floats. |

Struts are linear springs on frictionless pins, and never buckle. A frame is only braced against the loads that you gave, so it's a sketch, and no design for something that people will stand on.

On one core, 200 joints grow in about 0.2 s, 800 in 2 s and 5,000 in two minutes. A load on every joint takes several times as long.

## How sure it is
**Proved,** for calls that return:
- The members' units add up to exactly the budget, at the start and after every round, and each member has at least one.
- A round adds one stage to the history, or else fails and changes nothing.

**Checked on every call:**
- No strut is removed until the rest have passed a test that they support every load. It's proved that a frame always has a set of struts that passed. That the test gives the right answer is only tested.
- The tensions balance the loads at every joint, to a millionth of the set's largest load.

**Only tested:**
- Tensions, refusals, free joints and pruning agree with a separate, textbook solver on random lattices, and with cases worked by hand.
- Material follows the work, a known best frame is found, the stiffness is right, and pruning costs little of it. Nothing promises the stiffest frame possible.
- Odd numbers get a refusal, and not a panic.
