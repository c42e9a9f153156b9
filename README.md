# struts
This Stet package grows a flat frame the way bone grows. You give it joints, candidate struts, supports, loads and a budget of material. Round by round, it thickens the struts that work hard and prunes those that fade, and then it returns what survives.

It's for making brackets, bridges and towers in games and design sketches. Its struts are linear springs on frictionless pins, and nothing buckles or topples, so don't use it to design something that people will stand on.

## Grow a frame
Add the package to your program with `stet add DIR bone/struts`, where DIR is this folder. This program grows a bracket that holds a weight out from a wall:

```stet
import bone/struts { Lattice, Load, Support, Vector }

fn main() {
  // Joints 0, 1 and 2 are the bottom row, and 3, 4 and 5 are above them.
  var lattice = Lattice.grid(3, 2)
  lattice.supports = [Support { joint: 0 }, Support { joint: 3 }]
  lattice.load_sets = [[Load { joint: 2, force: Vector { x: 0.0, y: -1.0 } }]]

  for member in struts.grow(lattice, 1000).members {
    tension = member.tensions[0].to_fixed(2)
    Console.print("{member.from} to {member.to}: {member.units} units, tension {tension}")
  }
}
```
```
0 to 1: 125 units, tension -1.00
0 to 4: 250 units, tension -1.41
1 to 2: 125 units, tension -1.00
2 to 4: 250 units, tension 1.41
3 to 4: 250 units, tension 2.00
```

Five of the grid's 13 struts survive, and they share the 1,000 units. A strut that survives is called a *member*.

To see larger frames, run the demo from this folder. It draws a bracket, a bridge, a tree and two towers.

    stet build demo/main.stet -o tmp/demo && tmp/demo > tmp/frames.svg

## What you get
`grow` returns a `Frame`.

| | |
|-|-|
| `frame.members` | Each member has its `strut` number, `from`, `to`, `length`, `units` and `thickness()`. Its `tensions` has a force for each set of loads, which is negative for compression. Its `effort()` is the root of the sum of their squares. |
| `frame.history` | This has the `stiffness` and the `member_count` at the start, and after each round. For one load, stiffness is its force over how far it sags. |
| `frame.is_settled()` | This is false if the frame was still changing when the rounds ran out. |

The frame carries the loads that you gave, and may fold at any other nudge. A weight may end up on one upright strut, and a joint in a straight run may have nothing to hold it in line. To prevent that, ask for [bracing](#bracing).

If it can't grow a frame, `grow` fails with a `Refusal`, which prints as a sentence.

| | |
|-|-|
| `:loose(Loose { load_sets, free_joints })` | The lattice can't carry those sets, and those joints move freely. |
| `:flawed(flaw)` | A joint doesn't exist, a number isn't finite, or a strut has no length. |
| `:nothing_to_carry` | No load strains any strut. |
| `:budget_too_small(least)` | There are fewer units than struts. Count in smaller units. |
| `:not_rigid(joints)` | You asked for bracing, but those joints have struts and move freely. The refusals above come first. |
| `:beyond_precision` | The sizes are too extreme for 64-bit floats. |

## What you give
The whole call is `grow(lattice, budget, fade_below = 0.02, max_rounds = 2000, bracing = none)`.

| | |
|-|-|
| `Lattice { joints, struts, supports, load_sets }` | Joints are Vectors. Joints and struts are numbered by their positions in these lists. |
| `Lattice.grid(columns, rows, reach = 2)` | This lays out joints and struts for you. The joint at (x, y) is number `y * columns + x`, and struts join those that are up to `reach` apart along each axis. |
| `Strut { from, to }` | This is a candidate between two joints. They all start equally thick. |
| `Support { joint, hold }` | The hold is `:pin` (the default), `:rolls_along_x` or `:rolls_along_y`. |
| `Load { joint, force }` | The loads in a set act together. The sets act one at a time, and the frame grows to suit them all. |
| `budget` | This is the material, in whole units of volume, and each candidate needs at least one. Give ten or more each, or rounding will cost stiffness, and the frame may end up weaker than it began. |
| `fade_below` | A strut fades once its effort is less than this fraction of the average member's. It's from 0 to 1. Try 0.2 for fewer, bolder members. Much more than that costs a lot of stiffness. |

To watch the rounds, make `var growth = struts.Growth(lattice, budget)`, and draw `growth.frame` after each `growth.step()`.

## Bracing
A braced frame stays rigid, which means that no joint at which a member ends can move without stretching one.

```stet
frame = struts.grow(lattice, 10_000, bracing: 0.1)
var growth = struts.Growth(lattice, 10_000, bracing: 0.1)
```

The braces come from your candidates, and are ordinary members. `bracing` is from 0 to 1, and says how thick the thinnest are. Each member's *least share* is bracing × budget × its length ÷ the total length of the members, rounded down. Those that earn more share the rest. If the budget is too tight for that and a unit each, the one unit comes first.

**Try 0.1.** It costs up to about 10% of the stiffness. The demo's tower goes from 14 members to 38, and keeps 93%. Less gives thinner braces, and often more of them, and 0 keeps them as thin as it can. 0.3 costs up to about 30%, and near 1 the frame may end up weaker than it began.

**A braced frame is only pruned in a *clear-out*, which is every tenth round.** It loses the faded joints that it can do without, starting with those farthest from any load, support or working member. Single struts only go once no joint can. So a weight above a support gets a column, with a strip of braces beside it and a tie to the other support. That isn't the fewest braces possible, since nothing that's been pruned comes back. And each joint of a working member has to be braced, so a wide web of light members can keep as many idle ones between them.

**A rigid frame can still buckle or sway.** Rigid only means that it doesn't fold. The braces aren't sized for any load, so a push that you didn't give may bend the frame a long way. If it has to stand up to wind, give the wind as a set of loads.

## Cutting a member
`growth.cut(strut)` takes out a member by its strut number, before any round or after the frame has settled. The member goes at once and for good, whatever that costs in stiffness. The others all stay, with their strut numbers, and share the whole budget by the forces that they'd carry with the units that they had. Any that are left idle fade in later rounds. A cut counts as a round, so it adds a stage to the history, and the frame has to settle again.

**A frame may not heal.** Pruned struts don't grow back, so later rounds can only thicken the members that are left. After an early cut there are plenty, but a settled frame may never get its stiffness back. This program cuts a bridge early, and then cuts one that has settled:

```stet
import bone/struts { Growth, Lattice, Load, Support, Vector }

fn settle(edit growth: Growth) {
  for _ in 0..2000 {
    if growth.frame.is_settled() { break }
    growth.step()
  }
}

fn show(moment: Str, growth: Growth) {
  stage = growth.frame.history.last() else return
  Console.print("{moment}: {stage.member_count} members, stiffness {stage.stiffness.to_fixed(2)}")
}

fn main() {
  var bridge = Lattice.grid(21, 8)
  bridge.supports = [Support { joint: 0 }, Support { joint: 20, hold: :rolls_along_x }]
  force = Vector { x: 0.0, y: -1.0 }
  bridge.load_sets = [List.filled_by(19, at => Load { joint: at + 1, force })]

  var early = Growth(bridge, 1_000_000)
  for _ in 0..5 { early.step() }
  early.cut(1083)  // This strut is at the crown.
  settle(edit early)
  show("cut early", early)

  var late = Growth(bridge, 1_000_000)
  settle(edit late)
  show("not cut", late)
  late.cut(36)  // This strut is in the deck.
  settle(edit late)
  show("cut late", late)
}
```
```
cut early: 206 members, stiffness 103.92
not cut: 196 members, stiffness 110.86
cut late: 185 members, stiffness 0.05
```

**A cut can't bring the frame down.** It's refused if one of your loads needs the member, or if a braced frame wouldn't be rigid without it. Nothing has then changed, so you can catch the refusal and go on growing. After five rounds, any member of this bridge can be cut. Left to settle, it needs 10 of its 196 members, and with bracing 0.1 it needs every one of its 259.

| | |
|-|-|
| `:not_a_member(strut)` | That strut doesn't exist, or has already been pruned or cut. |
| `:needed_by_loads(strut, Loose { load_sets, free_joints })` | Without that member, the frame couldn't carry those sets, and those of its joints would move freely. |
| `:needed_as_brace(strut, joints)` | The loads could do without that member, but the frame is braced, and those joints would move freely. |

## Rounded joints
Rounding to a few decimals, or to 32-bit floats, puts slight kinks in a slanted run of struts. **Every kink is taken as meant,** so the frame is judged with its joints exactly where you put them.
- A kink can hold a load or brace a joint, however weakly. So a cut that would bring down the straight frame may be accepted, and leave huge forces and next to no stiffness. Growth still goes on.
- A run that only carries the loads when it's straight needs a brace at its kink, or it's loose.

Floats limit that rule:
- A kink of less than about a millionth of its struts' length can't hold a load across it, or brace its joint. Nor can a chain of kinks or levers that adds up to as little.
- Struts that carry your loads both with and without their kinks aren't called loose, as long as no force is more than about 100 times the load either way. Past that, they may be.
- Pruning keeps the brace at a kink of down to about 1e-12, which is why rounding costs little stiffness. But if your lattice or your cut leaves a kink of about 1e-8 or less with no brace, the run may count as straight at first, and lose its stiffness later.

## How long it takes
On one core, with a few loads and no bracing, 200 joints grow in about 0.2 s, 800 in 2 s and 5,000 in two minutes. A load on every joint takes 2 to 10 times as long, and about 25 times if most of those loads are slight. A joint with hundreds of struts is slow too, unless it's pinned, so a wheel with 800 spokes takes two minutes.

With bracing, 200 joints take about 1 s, or 3 s with a reach of 3, and 20 s with a strut between every two. 800 joints take about half a minute. A cut takes about as long as a round.

## What's proved
These hold for any lattice and budget, at the start and after each round or cut:
- The members' units add up to exactly the budget, and each member has at least one.
- With bracing, each member has its least share, whenever the budget covers those shares and a unit each. Working out the least shares is only tested.
- The members are in the lattice's order, and no strut is there twice. Each has its strut's own joints and length, and a tension for each set of loads.
- A frame starts with every strut, and one that's been pruned or cut never comes back.
- The tensions and the last stage of the history were worked out from the very members and units that you get. That the arithmetic is right is only tested.

These hold of every round and cut:
- A `step` or a cut adds one stage to the history, and leaves the earlier ones alone. One that fails changes nothing.
- A `step` can only fail with `:beyond_precision`.
- `grow` returns a frame only once it has settled or the rounds have run out.
- A cut takes away the member that you named, and no other.
- A cut is refused as `:not_a_member` exactly when the number isn't a present member's, and as `:needed_as_brace` only if you asked for bracing. That a load or the bracing really needs the member is only tested.

**Three rules are checked on every call.** It's proved that no frame is returned without passing these checks. That the checks give the right answers is only tested.
- The frame supports your loads. If the starting lattice could carry a load by itself, so can the frame. It carries a set's other loads when they act together.
- With bracing, the frame is rigid.
- The tensions balance the loads at every joint, to a millionth of the set's largest load.

It's also proved that `Growth(…)`, which `grow` starts with, only refuses a lattice as `:loose` if it fails the check of support. It only refuses one as `:not_rigid` if you asked for bracing, and it has the support and the budget but fails the check of rigidity. Both refusals name at least one joint, and `:loose` names at least one set.

**It's proved that no call panics or runs forever,** but that has limits:
- Your program can't borrow the proof about panics. A caller under `must not panic` can't prove a call of `grow`, so use `must only panic explicitly`, which covers just your own code. `stet add` reports no unproved guard and no loop that may not terminate, and `stet prove deps` proves the package's claims again on your machine.
- A large enough call can still run out of memory, or take longer than you'd wait.
- A `fade_below` or `bracing` outside 0 to 1, or a negative count, panics in your own code before the call, so check one that comes from a user.

## What's only tested
**No proof says that a call succeeds.** Tests check that a sound lattice grows, and isn't called loose or beyond precision, even after the worst cuts of a grid whose joints were rounded. They also check that odd numbers get either a frame that balances or a refusal that says what's wrong.

**No proof says that the physics is right.** Tests compare the package with a separate, textbook solver on random lattices, and with cases worked by hand. That covers tensions, stiffness, shares, rigidity, what can be pruned or cut, and the sets and joints that a refusal lists. Others check that a slight load keeps its struts beside much larger ones. Braced grids of up to 600 joints are checked by exact arithmetic: they're rigid in every round, they settle with no idle strut or joint that could go, and they then refuse only the cuts that they must.

**Nothing promises the stiffest frame possible.** Tests check that material follows the work, that a known best frame is found, and that pruning costs little stiffness, with rounded joints too. They check that a tower, a bridge and a weight above a support need few braces, and that a bridge heals after an early cut.

**The rules of growth are tested by example.** Those say which struts fade, when and in what order they're tried, which are kept to save a long detour, and when a frame has settled. A few frames, braced and unbraced, are checked unit for unit. A timed test checks that many loads in a set don't make growth much slower than one.

## Working on the package
NOTES.md has the rules that must always hold, and the finer ones that this page leaves out. AGENTS.md says where the code and the tests are. A change has to pass `stet prove --thorough` and `stet test --thorough --scripts`.
