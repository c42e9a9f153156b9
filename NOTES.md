# Notes

## Open questions about the spec
None.

## Rules that must always hold
1. The units in my frame add up to exactly my budget, after every round, and every member has at least one.
2. No strut is taken away if one of my loads needs it, however small that load is.
3. A lattice that can't carry my loads is refused, and I'm told which joints move freely. One that can carry them isn't called loose.
4. The tensions and compressions that I get balance my loads at every joint, and are those of the frame that I get.
5. Material goes to the struts that work hardest, and idle ones disappear.
6. Bad input gets a refusal that says what's wrong, and never a crash or a frame of nonsense.
7. A braced frame is rigid, at the start and after every round: no joint at which a member ends moves freely.
8. Each member of a braced frame has its least share, where my budget allows.
9. Bracing changes nothing unless I ask for it.
10. After a cut, that member is gone for good, and the others are all still there until the next round or cut.
11. A cut that's refused leaves the growth exactly as it was.
12. A cut is refused if a load needs the member, and each load counts alone.
13. A cut is refused if a braced frame wouldn't be rigid without the member.
14. A settled braced frame has no idle strut or joint that could go.
15. At ordinary sizes, growth can go on after any cut that's accepted.
16. Within the README's limits, struts that carry my loads both with and without their slight kinks aren't called loose.

## Other rules that a user would notice
- "Any load" means each load. One that the starting lattice could carry alone can be carried alone by the frame. Loads that only ever stood by balancing each other, as on a see-saw, are accepted, and stay supported together.
- Loads have to balance each other to 1e-10 of the largest, so that rounding isn't called looseness. A hanging chain that's far from the origin may miss that, and be refused. A lighter load than that has to reach the see-saw through struts, but isn't noticed if it would tip it.
- Floats can't tell a very slender lattice from a loose one, so it's refused as loose, though it would stand. A boom of 5,000 square bays with diagonals grows, and one of 12,000 is refused. Struts about 10,000 times shorter than their neighbors can also end in `:beyond_precision`, even once growth has begun.
- An unbraced frame needn't be rigid, and only has to carry the loads that were given. A weight may end up on one upright strut, and a joint in a straight run may lose its idle brace. Nothing buckles or topples in this model.
- A joint moves freely if it can start to move without stretching a strut, whether or not a load pushes it.
- A budget that's less than the number of struts is refused, since every candidate starts with a whole unit. Smaller units get around that.
- Growth returns its last frame, even if an earlier one was stiffer.
- Growth starts with every strut equally thick. A strut's stiffness is its units over the square of its length, so the material's modulus is 1.
- Each round shares the budget by effort times length, so a set of larger loads counts for more. Shares are rounded down, and the scraps go to larger shares.
- A strut has also faded if it earns less than one unit, and its effort is below the average.
- Faded struts are tried idlest first. Where only one of two mirror images can go, one does, so a symmetric lattice can grow a lopsided frame.
- A faded strut is also kept if its force would take a long detour. A round's pruning may add no more work than twice what it removes, plus 0.01% of the frame's.
- The brace at a kink in a working run stays, though it has faded. So a frame with rounded joints has some members of one unit that the straight frame wouldn't.
- A faded strut that was kept is tried again once its effort has halved.
- A frame has settled after ten rounds that prune nothing and gain no more than 0.001% in stiffness. Stiffness can dip in a round, through pruning or rounding.
- With several loads, stiffness is the sum of the squared forces on the joints over the sum of force times distance moved. What a support takes directly is left out.
- A load counts as supported if at most 1e-10 of it is left over at any joint. For loads that only stand together, that's of the largest. Those under a millionth of it are also judged by themselves: struts have to take them to a support or to a larger load's joint, and wherever the slightest few stand alone, they go on doing so.
- A joint that moves less than about a millionth as far as the others may be left off the list of free ones.
- The loads on a joint are added up as floats. So 0.1, 0.2 and -0.3 leave a tiny load, and a frame grows toward it if there's no other.
- Loads so near zero that their tensions can't be written to a millionth, which starts at about 1e-318, are refused as beyond precision.
- Struts that cross don't meet unless they share a joint. Repeated struts, repeated supports and unused joints are accepted.

With bracing:
- A braced frame has to be rigid, but needn't be stiff under a push that I didn't give.
- A lattice that isn't rigid is refused, with the joints that have struts and move freely. The refusals for a flaw, looseness, no load and a small budget come first.
- A member's least share is bracing × budget × its length ÷ the total length of the present members, rounded down. It's worked out in floats, to 14 digits, so a share that's that close to a whole number counts as whole. The members that earn more share the rest by effort times length.
- Where the budget can't give every member both its least share and one unit, each gets one unit, and the least shares are scaled down to fit.
- A braced frame is only pruned in a clear-out, which is every tenth round, so it has one before it settles. A member has then also faded if it doesn't earn its least share, and its effort is below the average.
- A joint has faded if all its members have, and goes with them if the frame is rigid without it. If that leaves other faded joints free to move, they go too.
- In a clear-out that takes no joint, every faded strut is tried, longest first, and goes if the frame is rigid without it.
- A clear-out's detours may add only half the work that it removes, plus 0.01% of the frame's.

With cuts:
- A cut counts as a round, so every rule above that holds after a round holds after a cut. The limit on detours is only for pruning.
- A cut that both a load and the bracing rule out is refused for the load. Like a round, a cut can also be refused as beyond precision.
- When a load needs the member, the refusal leaves out free joints that had already lost all their struts.
- A cut prunes nothing else, so if it's one of a braced frame's tenth rounds, that clear-out is skipped.
