# Notes

## Open questions
The brief leaves these open. Each line says what the app does today.

- **Who closes the gap that the drummers leave?** If everyone kept one pace, the drummers would take up room twice: the gap that they leave, and the place where they rejoin. The brief counts them once, so the sections that pass the bay walk faster until the gap is closed, and the app tells them when and how fast.
- **May the director change a leader's section?** Yes, since a section may have no leader yet, or one who can't be reached.
- **Does only a change in length clear the approval?** A change to the order, the drummers' stop, the avenue or the timing clears it too, since the director approved those as well.
- **Is a section's length its rows times its spacing, or one spacing less?** Rows times spacing, so the last row has room before the next section. Nothing else is added between sections.
- **Is there a pace too fast to approve?** No, it only gets a warning. With one short section passing the drummers, or the bay near the finish, closing the gap can take hundreds of meters a minute, and the finishing times count on it.
- **Should a change that keeps a section's length clear the approval?** It doesn't, unless it changes who the drummers are. So a leader can rename an approved wing, or swap it for a float that's as long.
- **May people choose any name?** Yes, and the history shows their current one. So a leader can appear there as "Director", and a text-direction mark in a name can make the rest of a line read backward.
- **Is the history ever trimmed?** No, and nothing limits how fast a leader adds to it. A director can disable them.

## Rules that always hold
Who may see and do what:
- A visitor, or someone who has joined and is waiting to be let in, sees nothing of the parade and changes nothing in it.
- A leader sees the whole parade, and adds, changes and removes only their own sections.
- Only a director orders the sections, chooses where the drummers rejoin, sets the avenue and the timing, hands a section to another leader, and approves.
- Only a director lets people in, gives roles and sees email addresses.

The parade:
- A partly filled row is as long as a full one.
- Every section is counted exactly once. That includes the drummers, wherever they rejoin.
- There is at most one section of drummers, and they can only rejoin behind a section that starts behind them.
- At the pace shown, everyone is over the finish line within the time limit.
- No two sections are ever drawn on the same stretch of the avenue.

The approval:
- Any change in a section's length clears the approval, and so does adding or removing a section.
- A director never approves lengths, an order, a stop or a course other than those on their screen.

## Other rules
- The clock runs from the first row's step over the start line until the last row is over the finish line. So the school walks the avenue and then its own length.
- The avenue starts out as 700 m, with the bay at 500 m, 80 minutes from 22:00 and no time to spare. These aren't taken from any year's regulations.
- Times are worked out from the exact pace. The pace that's shown is rounded up to 0.1 m/min, and a clock time is the minute that a watch would show. A section's cues for the drummers' stop have their seconds too.
- A pace above the comfortable one gets a warning, but can still be approved.
- Whoever adds a section leads it, and it goes last until a director moves it.
- A change that leaves a section as long as it was, such as a new name or filling its last row, keeps the approval, unless it changes who the drummers are. So does handing it over. Neither stops an approval from a screen that doesn't show it yet.
- The Approve button is disabled while a section is being held in the order, and while a move or a place to rejoin is still being saved.
- While the drummers are set to rejoin behind a section, neither can be removed, or moved past the other. The director has to choose another place first.
- Drummers who are set to rejoin at the very end, and are already last, don't stop.
- A section stays in the parade when its leader leaves.
- The sample can only be loaded into an empty parade. Starting over removes every section, and keeps the avenue, the clock and the history.
