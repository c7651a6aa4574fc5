# Notes

## Open questions
The brief leaves these open. Each line says what the app does today.

- **Who closes the gap that the drummers leave?** If everyone kept one pace, the drummers would take up room twice: the gap that they leave, and the place where they rejoin. The brief counts them once, so the sections that pass the bay walk faster until the gap is closed, and the app tells them when and how fast.
- **May the director change a leader's section?** Yes, since a section may have no leader yet, or one who can't be reached.
- **Does only a change in length clear the approval?** A change to the order, the drummers' stop, the avenue or the timing clears it too, since the director approved those as well.
- **Is a section's length its rows times its spacing, or one spacing less?** Rows times spacing, so the last row has room before the next section. Nothing else is added between sections.

## Rules that always hold
Who may see and do what:
- A visitor, or someone who has joined and is waiting to be let in, sees nothing of the parade and changes nothing in it.
- A leader sees the whole parade, and adds, changes and removes only their own sections.
- Only a director orders the sections, chooses where the drummers rejoin, sets the avenue and the timing, hands a section to another leader, and approves.
- Only a director lets people in, gives roles and sees email addresses.

The parade:
- A partly filled row is as long as a full one.
- Every section is counted exactly once. That includes the drummers, wherever they rejoin.
- There is at most one section of drummers, and they can only rejoin behind a section that starts behind them.
- At the pace shown, everyone is over the finish line within the time limit.
- No two sections are ever drawn on the same stretch of the avenue.

The approval:
- Any change in a section's length clears the approval, and so does adding or removing a section.
- A director never approves a parade that has changed since they saw it.
