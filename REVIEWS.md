# Reviews

## 2027-01-09, of e5288e8

### What was tried
- About 90,000 random cuts between rounds, on plain, jittered, scaled and shifted grids and on tilted ones with joints to two decimals. Each verdict was checked by exact statics, and each frame by a separate solver with 120 digits. They had up to 72 joints and three load sets, budgets up to 10¹², and bracing or none. All agreed, but for two refusals on one grid that was 50,000 bays from the origin.
- About 33,000 frames grown until they settled, with and without cuts. None kept an idle member that could go.
- Tilted grids whose joints were rounded to 3 to 12 decimals, or to 32-bit floats, as a drawing or a game would give them. Bugs 1 and 2 came from these.
- Times for up to 800 joints: thin, shuffled, tilted, a wheel, many load sets, slight loads and unused joints. Bug 3 came from these.
- Extreme loads, budgets and strut numbers, the demo, and the README's two programs through `stet add`. The README's counts of refused cuts are right.

### Bugs
In 1 and 2, to tilt a grid by a is to move each joint (x, y) to (x cos a − y sin a, x sin a + y cos a). Both have a budget of 1,000,000 and no bracing, and both are rare.

**1. After an accepted cut, growth can get stuck for good.**
- *Input.* `Lattice.grid(9, 4, 1)`, tilted by 60°, with each coordinate rounded to five decimals. Pin joints 0 and 8. One set has (0, -1) on each of joints 1 to 7. Step until it settles, with 76 members and a stiffness of 4,193.5. Then `cut(18)`, and step twice.
- *Right answer.* Either the cut is refused and changes nothing, as happens when the joints aren't rounded, or the frame goes on growing. The ticket has rounds follow a cut. The struts are 1 to 1.42 long and the loads are 1, so no size is extreme.
- *What happened.* The cut is accepted, with a stiffness of 0.0000069 and tensions up to 98,637. One step works. The second fails with `:beyond_precision`, "the lengths or loads are too extreme to solve accurately". So does each retry, and every cut is refused. The frame never settles, and the growth so far is lost unless the caller kept a copy.
- *How often.* Twice in 145,000 accepted cuts on tilted, rounded grids. Another case is `grid(12, 6, 1)` at 40° and six decimals, with pins at 0 and 11, (0, -1) on joints 1 to 10, and `cut(62)` once it has settled.

**2. A cut that no load needs is refused, and a lattice that carries its load is called loose.**
- *Input.* `Lattice.grid(4, 5, 1)`, tilted by 30°, with each coordinate passed through `F64(F32(x))`. Pin joints 0 and 3. The load is (0, -1) on joint 16. Step until it settles, with 30 members and a stiffness of 9,132.6. Then `cut(26)`, which joins joints 8 and 9.
- *Right answer.* The cut is made, since the README refuses one only if a load needs the member. By exact statics on those very coordinates, the other 29 members carry the load, with no tension above 1.37. With their present units the stiffness is 5,294, whether or not the joints are rounded.
- *What happened.* "strut 26 can't be cut, since without it load sets [0] can't be carried, and joints [4, 5, 9, 14] move freely". Given those 29 struts as its lattice, `grow` refuses them as loose, against rule 3 of NOTES.md. It accepts them if the joints aren't rounded. NOTES.md allows that refusal for a load across a straight run, but this load is carried even when the runs are exactly straight.
- *How often.* 37 of 11,088 small tilted grids with 32-bit joints and one load had such a member once they'd settled.

**3. Bracing 800 joints can take four minutes.** This one is minor.
- *Input.* `Lattice.grid(40, 20)`, with joint 0 pinned and joint 39 rolling along x. One set has (0, -1) on joints 10, 20 and 30. The budget is 10,000,000, with bracing 0.1.
- *Right answer.* The README says that 800 joints take about a minute.
- *What happened.* It settled, but took 209 to 323 s in three runs, and 253 s with the machine idle. Without bracing it took 4 s. On the same machine, 200 joints were braced in the README's 1 s.

### For the owner to decide
These look deliberate, but could hurt a user.
- **Should a player be able to snap any member?** The ticket says that it goes at once. The settled bridge refuses 10 of its 196, and with bracing 103 of 288. NOTES.md asks this too.
- **Should a cut be refused when the set of loads would still stand?** In the ticket's case 1, make the load two, (1, -1) and (-1, -1), and cut strut 0. Strut 2 then carries nothing, but its cut is refused with "load sets [0] can't be carried". The set could be carried, though neither load could be alone.
- **Should a kink from rounding count as a brace?** Tilt the ticket's bridge by 20°, round it to four decimals, and grow it with bracing 0.1. Two joints are left that only the rounding holds. Under a weight at the softer one the stiffness is 0.00000001, where the bridge's own is 109. In the same way, a cut that would bring down the unrounded frame can be accepted, as in bug 1.

## 2027-01-09, second review, of 6ba0343
The code hasn't changed since the review above, so its bugs and questions are still open.

### What was tried
- About 67,000 small lattices, mostly not square grids: scattered joints, pixel positions, arches, triangular and graded meshes, and grids with holes. Budgets ran from a unit a strut to the largest Int, and `fade_below` and `bracing` from 0 to 1. Each one settled or was rightly refused. Most frames were compared with a separate solver with 150 digits, and their stiffness agreed to 0.03%.
- About 1,300,000 tries at cutting those, aimed at the hardest workers. Growth never got stuck. Four lattices refused a cut that exact statics allows, but it would have left tensions of about a million times the load, or more. One more refused a cut as beyond precision.
- About 1,400 grids of 170 to 400 joints, under their own weight, wind, a cart, a turning load and a bell curve of loads. Some had only rollers, or no supports. All settled.
- Chains, rings, suspension bridges, long booms, every strut twice, two bridges in one lattice, and 168 load sets.
- About 1,000 braced grids with one or two loads, mostly in line with a support, so that nearly every candidate is idle. Bugs 1 and 2 came from these.

### Bugs
All three are on plain grids, with a budget of 1,000,000 and bracing 0.1.

**1. A braced frame can settle as a thicket of idle members.**
- *Input.* `Lattice.grid(20, 20)`, with joint 0 pinned and joint 19 rolling along x. The load is (0, -1) on joint 399, straight above the roller.
- *Right answer.* A column of 19 members, braced and tied to the pin. The spec withers idle members, and rule 5 of NOTES.md says that they disappear. Given only the candidates within the last two columns and the first two rows, the package itself grows a rigid frame of 119 members on 61 joints, with a stiffness of 2,522.
- *What happened.* It settled with 585 members on 294 of the 400 joints, and 566 of them carry no force. They cover most of the grid, and the frame is less stiff, at 2,500. No one strut or joint could go, so the narrower rule in NOTES.md is met.
- *How often.* It's the usual result for such a load, at other budgets too, and with bracing 0. A reach of 1 leaves 701 members where 145 would do, and the ticket's 21 by 8 grid leaves 151 where 71 would. Adding a side load of 0.01 still leaves 555.

**2. A larger thicket keeps idle joints that could go, and refuses cuts that leave it rigid.**
- *Input.* `Lattice.grid(30, 20, 3)`, with joint 0 pinned and joint 29 rolling along x. The load is (0, -1) on joint 599. Step until it settles, and then `cut(7084)`.
- *Right answer.* NOTES.md says, "A settled frame has no strut or joint left that carries no force and could go." The README refuses a cut for bracing only if the frame wouldn't be rigid without the member.
- *What happened.* It took five minutes to settle, with 418 members, of which 399 are idle. By exact statics, it's still rigid without any one of 68 struts, or without joint 319 and its idle struts 4372, 4822 and 4834. Strut 7084 is idle and is one of the 68, but its cut is refused, since "joints [63, 92, 180, 181, 271, 361, 390, 451] move freely". None of them does.
- *How often.* Once. It wasn't seen on any smaller grid.

**3. Bracing 0.1 can cost 21% of the stiffness.** This one is minor.
- *Input.* `Lattice.grid(60, 4, 3)`, with joints 0, 60, 120 and 180 pinned. The load is (0, -1) on joint 239.
- *Right answer.* The README says that 0.1 "costs 2 to 12% of the stiffness".
- *What happened.* The stiffness is 0.626 without bracing, and 0.493 with it. Other slender grids lost 13 to 21%.

### For the owner to decide
These look deliberate, but could hurt a user.
- **Should a braced frame have to resist a nudge?** The README warns that one may bend a long way, but it can be as good as loose, even on a plain grid. Brace `Lattice.grid(9, 15)` as in bug 1, with the roller at joint 8 and the load on joint 134. Its stiffness is 4,618 under that load, and 0.00000003 under a side push at the same joint. Grown from the last two columns and the first two rows, it has 65 members in place of 165, and is a million times stiffer under that push.
- **Should a hanging chain be refused for where it hangs?** For t = i ÷ 500, with i from 0 to 500, put joint i at (100t, h − 8t(1 − t)) in 64-bit floats. Join each to the next, pin the ends, and put (0, -1) on the rest as one set. It grows when h is 0 or 10, and is refused as loose when h is 50. NOTES.md allows that, since the loads have to balance to 1e-10.
