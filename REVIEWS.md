# Reviews

## 2027-01-09, of e5288e8

### What was tried
- About 90,000 random cuts between rounds, on plain, jittered, scaled and shifted grids and on tilted ones with joints to two decimals. Each verdict was checked by exact statics, and each frame by a separate solver with 120 digits. They had up to 72 joints and three load sets, budgets up to 10¹², and bracing or none. All agreed, but for two refusals on one grid that was 50,000 bays from the origin.
- About 33,000 frames grown until they settled, with and without cuts. None kept an idle member that could go.
- Tilted grids whose joints were rounded to 3 to 12 decimals, or to 32-bit floats, as a drawing or a game would give them. Bugs 1 and 2 came from these.
- Times for up to 800 joints: thin, shuffled, tilted, a wheel, many load sets, slight loads and unused joints. Bug 3 came from these.
- Extreme loads, budgets and strut numbers, the demo, and the README's two programs through `stet add`. The README's counts of refused cuts are right.

### Bugs
In 1 and 2, to tilt a grid by a is to move each joint (x, y) to (x cos a − y sin a, x sin a + y cos a). Both have a budget of 1,000,000 and no bracing, and both are rare.

**1. After an accepted cut, growth can get stuck for good.**
- *Input.* `Lattice.grid(9, 4, 1)`, tilted by 60°, with each coordinate rounded to five decimals. Pin joints 0 and 8. One set has (0, -1) on each of joints 1 to 7. Step until it settles, with 76 members and a stiffness of 4,193.5. Then `cut(18)`, and step twice.
- *Right answer.* Either the cut is refused and changes nothing, as happens when the joints aren't rounded, or the frame goes on growing. The ticket has rounds follow a cut. The struts are 1 to 1.42 long and the loads are 1, so no size is extreme.
- *What happened.* The cut is accepted, with a stiffness of 0.0000069 and tensions up to 98,637. One step works. The second fails with `:beyond_precision`, "the lengths or loads are too extreme to solve accurately". So does each retry, and every cut is refused. The frame never settles, and the growth so far is lost unless the caller kept a copy.
- *How often.* Twice in 145,000 accepted cuts on tilted, rounded grids. Another case is `grid(12, 6, 1)` at 40° and six decimals, with pins at 0 and 11, (0, -1) on joints 1 to 10, and `cut(62)` once it has settled.

**2. A cut that no load needs is refused, and a lattice that carries its load is called loose.**
- *Input.* `Lattice.grid(4, 5, 1)`, tilted by 30°, with each coordinate passed through `F64(F32(x))`. Pin joints 0 and 3. The load is (0, -1) on joint 16. Step until it settles, with 30 members and a stiffness of 9,132.6. Then `cut(26)`, which joins joints 8 and 9.
- *Right answer.* The cut is made, since the README refuses one only if a load needs the member. By exact statics on those very coordinates, the other 29 members carry the load, with no tension above 1.37. With their present units the stiffness is 5,294, whether or not the joints are rounded.
- *What happened.* "strut 26 can't be cut, since without it load sets [0] can't be carried, and joints [4, 5, 9, 14] move freely". Given those 29 struts as its lattice, `grow` refuses them as loose, against rule 3 of NOTES.md. It accepts them if the joints aren't rounded. NOTES.md allows that refusal for a load across a straight run, but this load is carried even when the runs are exactly straight.
- *How often.* 37 of 11,088 small tilted grids with 32-bit joints and one load had such a member once they'd settled.

**3. Bracing 800 joints can take four minutes.** This one is minor.
- *Input.* `Lattice.grid(40, 20)`, with joint 0 pinned and joint 39 rolling along x. One set has (0, -1) on joints 10, 20 and 30. The budget is 10,000,000, with bracing 0.1.
- *Right answer.* The README says that 800 joints take about a minute.
- *What happened.* It settled, but took 209 to 323 s in three runs, and 253 s with the machine idle. Without bracing it took 4 s. On the same machine, 200 joints were braced in the README's 1 s.

### For the owner to decide
These look deliberate, but could hurt a user.
- **Should a player be able to snap any member?** The ticket says that it goes at once. The settled bridge refuses 10 of its 196, and with bracing 103 of 288. NOTES.md asks this too.
- **Should a cut be refused when the set of loads would still stand?** In the ticket's case 1, make the load two, (1, -1) and (-1, -1), and cut strut 0. Strut 2 then carries nothing, but its cut is refused with "load sets [0] can't be carried". The set could be carried, though neither load could be alone.
- **Should a kink from rounding count as a brace?** Tilt the ticket's bridge by 20°, round it to four decimals, and grow it with bracing 0.1. Two joints are left that only the rounding holds. Under a weight at the softer one the stiffness is 0.00000001, where the bridge's own is 109. In the same way, a cut that would bring down the unrounded frame can be accepted, as in bug 1.
