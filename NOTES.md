# Notes

## Rules that must always hold
A cut counts as a round, so whatever holds after a round holds after a cut.

1. The units in my frame add up to exactly my budget, after every round, and every member has at least one.
2. No strut is pruned or cut if one of my loads needs it. Each load counts alone, however small it is.
3. A lattice that can't carry my loads is refused, and I'm told which joints move freely. One that can carry them isn't called loose. Within the README's limits, that goes for any struts that carry them both with and without their slight kinks.
4. The tensions and compressions that I get balance my loads at every joint, and are those of the frame that I get.
5. Material goes to the struts that work hardest, and idle ones disappear. A settled braced frame has no idle strut or joint that could go.
6. Bad input gets a refusal that says what's wrong, and never a crash or a frame of nonsense.
7. A braced frame is rigid, at the start and after every round: no joint at which a member ends moves freely. A cut that would break this is refused.
8. Each member of a braced frame has its least share, where my budget allows.
9. After a cut, that member is gone for good, and the others are all still there until the next round or cut.
10. A cut that's refused leaves the growth exactly as it was.
11. At ordinary sizes, growth can go on after any cut that's accepted.

## Other rules that a user would notice
Lattices and loads:
- Struts that cross don't meet unless they share a joint. Repeated struts, repeated supports and unused joints are accepted.
- The loads on a joint are added up as floats. So 0.1, 0.2 and -0.3 leave a tiny load, and a frame grows toward it if there's no other.
- A joint moves freely if it can start to move without stretching a strut, whether or not a load pushes it. One that moves less than about a millionth as far as the others may be left off the list of free ones.
- A load counts as supported if at most 1e-10 of it is left over at any joint.
- Loads that only stand by balancing each other, as on a see-saw, are accepted. They have to balance to 1e-10 of the largest, so a hanging chain that's far from the origin may be refused. A lighter load than that isn't noticed if it would tip the see-saw.
- Among such loads, those under a millionth of the largest are also judged by themselves. Struts have to take them to a support or to a larger load's joint, and wherever the slightest few stand alone, they go on doing so.
- Floats can't tell a very slender lattice from a loose one, so it's refused as loose, though it would stand. A boom of 5,000 square bays with diagonals grows, and one of 12,000 is refused.
- Struts about 10,000 times shorter than their neighbors can end in `:beyond_precision`, even once growth has begun. So do loads so near zero that their tensions can't be written to a millionth, which starts at about 1e-318.

Sharing and settling:
- A strut's stiffness is its units over the square of its length, so the material's modulus is 1.
- Each round shares the budget by effort times length, so a set of larger loads counts for more. Shares are rounded down, and the scraps go to larger shares.
- With several loads, stiffness is the sum of the squared forces on the joints over the sum of force times distance moved. What a support takes directly is left out.
- A frame has settled after ten rounds that prune nothing and gain no more than 0.001% in stiffness.
- Stiffness can dip in a round, through pruning or rounding. Growth returns its last frame, even if an earlier one was stiffer.

Pruning:
- A strut has also faded if its effort is below the average, and it earns less than one unit, or with bracing less than its least share.
- A faded strut is kept if its force would take a long detour. Pruning may add no more work than twice what it removes (in a clear-out, half what it removes), plus 0.01% of the frame's. Cuts have no such limit.
- The brace that's kept at a kink in a working run has faded, so a frame with rounded joints has some members of one unit that the straight frame wouldn't.
- Without bracing, faded struts are tried idlest first. Where only one of two mirror images can go, one does, so a symmetric lattice can grow a lopsided frame.
- Without bracing, a faded strut that was kept isn't tried again until its effort has halved, even after a cut.

With bracing:
- A least share is worked out in floats, to 14 digits, so one that's that close to a whole number counts as whole.
- Where the budget can't give every member both its least share and one unit, the least shares are scaled down to fit.
- A joint has faded if all its members have, and goes with them if the frame is rigid without it. If that leaves other faded joints free to move, they go too.
- In a clear-out that takes no joint, every faded strut is tried, longest first, and goes if the frame is rigid without it.
- A frame has a clear-out before it settles. But a cut prunes nothing else, so if it's one of the tenth rounds, that clear-out is skipped.

When a cut is refused:
- A cut that both a load and the bracing rule out is refused for the load. Like a round, a cut can also be refused as beyond precision.
- When a load needs the member, the refusal leaves out free joints that had already lost all their struts.
