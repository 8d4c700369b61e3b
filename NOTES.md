# Notes

## Open questions about the spec
1. **Do the voting limits apply to a ballot as it was cast, or as it's rewritten?** As it was cast,
   with the costs that the voter saw. Otherwise a merge could push a good ballot below the minimum
   or above the spending limit, and it wouldn't give the merged project its vote. So a ballot with
   too many choices also stays refused when a merge would bring it within the limit.
2. **Does "while the money lasts" stop at the first project that doesn't fit?** No. That project is
   passed over, and the money goes on to the next that fits.
3. **How is one project recognized under different numbers?** By its name. Two spellings of a name
   are two projects, until the delegates merge them.
4. **Is there one budget, or one for each polling place?** One for the city, which every file repeats.
5. **Do voter ids mean the same at every polling place?** Only if the operator says so. Places that
   each count from 1 would otherwise lose most of their ballots.
6. **What does a merged project cost?** What the delegates say, or else the sum of its parts.
7. **Who wins a tie?** The cheaper project, and then the one whose name sorts first.
8. **What's the exact layout of a file?** The spec gives none, so it follows Pabulib's .pb files, with
   approval ballots only.

## Rules that must always hold
1. The funded projects never cost more than the budget, even by a cent.
2. My ballot is either counted, or listed with the reason that it was refused.
3. If I chose two projects that were later merged, the merged project gets one vote from me.
4. A withdrawn project gets no votes and no money, and my other choices still count.
5. A ballot that broke the voting limits isn't counted, and nobody is counted twice.
6. A project is never passed over while there's money for it at its turn, in order of votes.
