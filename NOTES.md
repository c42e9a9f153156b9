# Notes

## Open questions about the spec
- **Does "any load" mean each load, or each set?** Each load, which is the safer reading. A load that the starting lattice could carry alone can be carried alone by the frame. Loads that only ever stood by balancing each other, as on a see-saw, are accepted, and stay supported together.
- **Does a frame have to be rigid?** No, it only has to carry the loads that were given. A weight may end up on one upright strut, and a joint in a straight run may lose its idle brace. Nothing buckles or topples in this model.
- **Which joints "move freely"?** All that can start to move without stretching a strut, whether or not a load pushes them.
- **What if the budget is less than the number of struts?** It's refused, since every candidate starts with a whole unit. Smaller units get around that.

## Rules that must always hold
1. The units in my frame add up to exactly my budget, after every round, and every member has at least one.
2. No strut is taken away if one of my loads needs it, however small that load is.
3. A lattice that can't carry my loads is refused, and I'm told which joints move freely. One that can carry them isn't called loose.
4. The tensions and compressions that I get balance my loads at every joint, and are those of the frame that I get.
5. Material goes to the struts that work hardest, and idle ones disappear.
6. Bad input gets a refusal that says what's wrong, and never a crash or a frame of nonsense.
