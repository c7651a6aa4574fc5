# Notes

## Open questions
There are none.

## Rules that always hold
Who may see and do what:
- A visitor, or someone who has joined and is waiting to be let in, sees nothing of the parade and changes nothing in it.
- A leader sees the whole parade, and adds, changes and removes only their own sections.
- Only a director orders the sections, chooses where the drummers rejoin, sets the avenue and the timing, hands a section to another leader, and approves.
- Only a director lets people in and gives roles.
- Only a director is shown, or sent, anyone else's email address.

The parade:
- A partly filled row is as long as a full one.
- Every section is counted exactly once. That includes the drummers, wherever they rejoin.
- There is at most one section of drummers, and they can only rejoin behind a section that starts behind them.
- At the pace shown, everyone is over the finish line within the time limit.
- No two sections are ever drawn on the same stretch of the avenue.

The approval:
- No approval is given to a parade in which anyone has to walk faster than 100 m/min.
- Any change in a section's length or kind clears the approval, and so does adding or removing a section. The kinds are dancers, float and drummers.
- A director never approves lengths, kinds, an order, a stop or a course other than those on their screen.

## Other rules
- The clock runs from the first row's step over the start line until the last row is over the finish line. So the school walks the avenue and then its own length.
- A section's length is its rows times their spacing, so the last row has room before the next section. Nothing else is added between sections.
- The sections that pass the bay walk faster until the drummers' gap is closed, and are told when and how fast.
- The avenue starts out as 700 m, with the bay at 500 m, 80 minutes from 22:00 and no time to spare. These aren't taken from any year's regulations.
- Times are worked out from the exact pace. The pace that's shown is rounded up to 0.1 m/min, and a clock time is the minute that a watch would show. A section's cues for the drummers' stop have their seconds too.
- The school's pace and the pace for closing the gap each get a warning if they're above the comfortable one, the school's first. A warning doesn't stop an approval.
- If the school's pace or the pace for closing the gap is above 100 m/min, the server refuses to approve, and Approve is disabled. Words beside it give each pace that's too fast, and the most that's allowed. Such a parade can still be saved, drawn and changed, and an approval that it had before this rule stays until it's cleared or withdrawn.
- Whoever adds a section leads it, and it goes last until a director moves it. A director may change any section.
- A change to the order, the drummers' stop, the avenue or the timing clears the approval.
- A section's form warns before a change clears the approval, and the history gives the new length or kind.
- A change that keeps a section's length and kind, such as a new name, a new color or other rows, keeps the approval. So does handing it over. Only a change that would clear an approval stops one from an older screen.
- The Approve button is disabled while a section is being held in the order, and while a move or a place to rejoin is still being saved.
- While the drummers are set to rejoin behind a section, neither can be removed, or moved past the other. The director has to choose another place first.
- Drummers who are set to rejoin at the very end, and are already last, don't stop.
- A section stays in the parade when its leader leaves.
- The sample can only be loaded into an empty parade. Starting over removes every section, and keeps the avenue, the clock and the history.
- People may choose any name, and two may share one. Changes shows each author's current name, and a director sees their email address beside it.
- Text-direction marks in a section's or a person's name are accepted, and left out wherever the name is shown, in old lines of the history too. A name that has nothing else is shown as "Unnamed", though the history may have a blank for such a section.
- The history is never trimmed, and changes aren't limited in rate. A director can disable whoever abuses that.
