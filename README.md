# struts
A Stet package that grows a flat frame the way bone grows. Give it joints, candidate struts, supports, sets of loads and a budget of material. It thickens the struts that work hard, prunes those that fade, and returns what survives.

Add it to your program with `stet add DIR bone/struts`, where DIR is this folder.

```stet
import bone/struts { Lattice, Load, Support, Vector }

fn main() {
  // In a grid of 5 by 3, the joint at (x, y) is number 5 * y + x.
  var lattice = Lattice.grid(5, 3)
  lattice.supports = [Support { joint: 0 }, Support { joint: 10 }]
  lattice.load_sets = [[Load { joint: 9, force: Vector { x: 0.0, y: -1.0 } }]]

  frame = struts.grow(lattice, 10_000)
  for member in frame.members {
    tension = member.tensions[0].to_fixed(2)
    Console.print("{member.from} to {member.to}: {member.units} units, tension {tension}")
  }

  Console.print("stiffness: {frame.history.map(stage => stage.stiffness.round())}")
}
```

The demo draws a bracket, a bridge, a tree, and a braced tower beside its unbraced twin:

    stet build demo/main.stet -o tmp/demo && tmp/demo > tmp/frames.svg

## What you give
| | |
|-|-|
| `Lattice { joints, struts, supports, load_sets }` | Joints are Vectors, and are named by their positions in the list. `Lattice.grid(columns, rows, reach = 2)` lays out joints and struts for you. |
| `Strut { from, to }` | A candidate between two joints. |
| `Support { joint, hold }` | The hold is `:pin` (the default), `:rolls_along_x` or `:rolls_along_y`. |
| `Load { joint, force }` | The loads in a set act together. The sets act one at a time, and the frame grows to suit them all. |
| `budget` | Whole units of volume, at least one for each candidate. Give ten or more each, or rounding will cost stiffness, and the frame may end up weaker than it began. |

`grow(lattice, budget, fade_below = 0.02, max_rounds = 2000, bracing = none)` does the whole job. A strut fades once its force is less than `fade_below` of the average member's. It's from 0 to 1. Try 0.2 for fewer, bolder members. Much more than that costs a lot of stiffness.

To animate it, make `var growth = struts.Growth(lattice, budget)`, and draw `growth.frame` after each `growth.step()`.

## Bracing
A plain frame carries just the loads that you gave, and may fold at any other nudge. Ask for bracing, and it stays rigid: no joint at which a member ends can move without stretching one.

```stet
frame = struts.grow(lattice, 10_000, bracing: 0.1)
var growth = struts.Growth(lattice, 10_000, bracing: 0.1)
```

The braces come from your candidates, and are ordinary members. `bracing` is from 0 to 1, and says how thick the thinnest are. Each member gets at least bracing × budget × its length ÷ the total length of the members, rounded down, and those that earn more share the rest. If the budget is too tight for that and a unit each, the one unit comes first.

**Try 0.1.** It costs up to about 10% of the stiffness. The demo's tower goes from 14 members to 38, and keeps 93%. Less gives thinner braces, and often more of them, and 0 keeps them as thin as it can. 0.3 costs up to about 30%, and near 1 the frame may end up weaker than it began.

**Idle joints go first, and the farthest go before the nearest.** A braced frame is pruned every tenth round. It loses the faded joints that it can do without, starting with those farthest from any load, support or working member. Single struts only go once no joint can. So a weight above a support gets a column, with a strip of braces beside it and a tie to the other support. That isn't the fewest braces possible, since nothing that's been pruned comes back. And each joint of a working member has to be braced, so a wide web of light members can keep as many idle ones between them.

**A rigid frame can still buckle or sway.** Rigid only means that it doesn't fold. The braces aren't sized for any load, so a push that you didn't give may bend the frame a long way. If it has to stand up to wind, give the wind as a set of loads.

On one core, 200 joints with a few loads are braced in about 1 s, or in 3 s with a reach of 3, and in 20 s with a strut between every two. 800 joints take about half a minute.

## Cutting a member
`growth.cut(strut)` takes out a member by its strut number, before any round or after the frame has settled. The rounds that follow grow around the break.

```stet
import bone/struts { Frame, Growth, Lattice, Load, Support, Vector }

fn show(moment: Str, frame: Frame) {
  stage = frame.history.last() else return
  Console.print("{moment}: {stage.member_count} members, stiffness {stage.stiffness.to_fixed(1)}")
}

fn main() {
  var bridge = Lattice.grid(21, 8)
  bridge.supports = [Support { joint: 0 }, Support { joint: 20, hold: :rolls_along_x }]
  force = Vector { x: 0.0, y: -1.0 }
  bridge.load_sets = [List.filled_by(19, at => Load { joint: at + 1, force })]

  var growth = Growth(bridge, 1_000_000)
  for _ in 0..5 { growth.step() }
  show("growing", growth.frame)

  // This strut is at the crown. If a cut is refused, nothing has changed, so growth can go on.
  growth.cut(1083) catch refusal { Console.print("{refusal}") }
  show("cut", growth.frame)

  for _ in 0..2000 {
    if growth.frame.is_settled() { break }
    growth.step()
  }

  show("healed", growth.frame)
}
```
```
growing: 766 members, stiffness 94.4
cut: 765 members, stiffness 91.9
healed: 206 members, stiffness 103.9
```

The member goes at once and for good, whatever that costs in stiffness. The others all stay, with their strut numbers, and share the whole budget by the forces that they'd carry with the units that they had. Any that are left idle fade in later rounds. A cut counts as a round, and takes about as long as one. It adds a stage to the history, and the frame has to settle again.

**A cut can't bring the frame down.** It's refused if one of your loads needs the member, or if a braced frame wouldn't be rigid without it. Pruned struts don't grow back, so an early cut has more to heal with, and is less often refused. After five rounds, any member of this bridge can be cut. Left to settle, it needs 10 of its 196 members, and with bracing 0.1 it needs every one of its 259.

## Rounded joints
Rounding to a few decimals, or to 32-bit floats, puts slight kinks in a slanted run of struts. **Every kink is taken as meant,** so the frame is judged with its joints exactly where you put them.
- A kink can hold a load or brace a joint, however weakly. So a cut that would bring down the straight frame may be accepted, and leave huge forces and next to no stiffness. Growth still goes on.
- A run that only carries the loads when it's straight needs a brace at its kink, or it's loose.

Floats limit that rule:
- A kink of less than about a millionth of its struts' length can't hold a load across it, or brace its joint. Nor can a chain of kinks or levers that adds up to as little.
- Struts that carry your loads both with and without their kinks aren't called loose, as long as no force is more than about 100 times the load either way. Past that, they may be.
- Pruning keeps the brace at a kink of down to about 1e-12, which is why rounding costs little stiffness. But if your lattice or your cut leaves a kink of about 1e-8 or less with no brace, the run may count as straight at first, and lose its stiffness later.

## What you get
| | |
|-|-|
| `frame.members` | Each has its `strut` number, `from`, `to`, `length`, `units` and `thickness()`. `tensions` has a force for each load set, negative for compression, and `effort()` is the root of the sum of their squares. |
| `frame.history` | The `stiffness` and `member_count` at the start, and after each round or cut. For one load, stiffness is its force over how far it sags. |
| `frame.is_settled()` | False if the frame was still changing when the rounds ran out. |

Or it fails with a `Refusal`, which prints as a sentence:

| | |
|-|-|
| `:loose(Loose { load_sets, free_joints })` | The lattice can't carry those sets, and those joints move freely. |
| `:flawed(flaw)` | A joint doesn't exist, a number isn't finite, or a strut has no length. |
| `:nothing_to_carry` | No load strains any strut. |
| `:budget_too_small(least)` | There are fewer units than struts. |
| `:not_rigid(joints)` | You asked for bracing, but those joints have struts and move freely. The refusals above come first. |
| `:beyond_precision` | The sizes are too extreme for 64-bit floats. |
| `:not_a_member(strut)` | You cut a strut that doesn't exist, or that's already been pruned or cut. |
| `:needed_by_loads(strut, Loose { load_sets, free_joints })` | Without the member that you cut, the frame couldn't carry those sets, and those of its joints would move freely. |
| `:needed_as_brace(strut, joints)` | The loads could do without the member that you cut, but the frame is braced, and those joints would move freely. |

Struts are linear springs on frictionless pins, and never buckle. A frame is only sized for the loads that you gave, so it's a sketch, and no design for something that people will stand on.

On one core, with a few loads and no bracing, 200 joints grow in about 0.2 s, 800 in 2 s and 5,000 in two minutes. A load on every joint takes 2 to 10 times as long, and about 25 times if most of those loads are slight. A joint with hundreds of struts is slow too, unless it's pinned: a wheel with 800 spokes takes two minutes.

## How sure it is
**Proved,** for any lattice and budget:
- No call panics or runs forever. A large enough one can still run out of memory, or take longer than you'd wait. A `fade_below` or `bracing` outside 0 to 1, or a negative count, panics in your own code before the call, so check one that comes from a user.

**Proved of every frame,** at the start and after each round or cut:
- The members' units add up to exactly the budget, and each member has at least one.
- With bracing, each member has its least share, whenever the budget covers those shares and a unit each. Working out the least shares is only tested.
- The members are in the lattice's order, and no strut is there twice. Each has its strut's own joints and length, and a tension for each load set.
- A frame starts with every strut, and one that's been pruned or cut never comes back.
- The tensions and the last stage of the history were worked out from the very members and units that you get. That the arithmetic is right is only tested.

**Proved of rounds and cuts:**
- A `step` or a cut adds one stage to the history, and leaves the earlier ones alone. One that fails changes nothing.
- A `step` can only fail with `:beyond_precision`.
- `grow` returns a frame only once it has settled or the rounds have run out.
- A cut takes away the member that you named, and no other.
- A cut is refused as `:not_a_member` exactly when the number isn't a present member's, and as `:needed_as_brace` only if you asked for bracing. That a load or the bracing really needs the member is only tested.

**Checked on every call.** It's proved that no frame is returned without passing these checks. That the checks themselves give the right answers is only tested.
- *Support.* If the starting lattice could carry a load by itself, so can the frame. It carries a set's other loads when they act together.
- *Rigidity,* with bracing. No joint at which a member ends moves freely.
- *Balance.* The tensions that you get balance the loads at every joint, to a millionth of the set's largest load.

It's also proved that `Growth(…)`, which `grow` starts with, only refuses a lattice as `:loose` if it fails the check of support. It only refuses one as `:not_rigid` if you asked for bracing, and it has the support and the budget but fails the check of rigidity. Both refusals name at least one joint, and `:loose` names at least one set.

**Only tested:**
- That a sound lattice does grow, before or after a cut, and isn't refused as `:beyond_precision`. No proof says that a call succeeds.
- Tensions, stiffness, refusals, free joints and pruning agree with a separate, textbook solver on random lattices, and with cases worked by hand.
- Slight kinks don't get a sound lattice called loose.
- A slight load keeps its struts beside much larger ones, and is refused if it has none.
- Which struts fade, the order in which they're tried, the limit on detours and when a frame has settled.
- Rigidity, the joints that a refusal lists and the braced shares agree with the textbook on random lattices. A tower and a bridge are rigid in every round by exact arithmetic.
- A settled braced frame has no idle strut or joint that could go, and only refuses to cut a member that it needs. That's checked by exact arithmetic on grids of up to 600 joints.
- The tower and the bridge need few braces, and a weight above a support doesn't grow a thicket.
- A member's cut is only refused if a load or the bracing needs it, or floats can't hold the answer. That, the sets and joints that the refusal lists, and the shares after a cut agree with the textbook on random lattices.
- A frame has to settle again after a cut, and a bridge heals. Growth goes on after the worst cuts of grids whose joints were rounded.
- Frames without bracing are the same as before there was any.
- Material follows the work, a known best frame is found, and pruning costs little stiffness. That holds for rounded joints too. Nothing promises the stiffest frame possible.
- Many loads in a set don't make growth much slower than one.
- Odd numbers get a refusal or a frame that balances, and each refusal's sentence says what's wrong.
