# Notes

## Open questions
None.

## Rules that always hold
Who may see and do what:
- A visitor, or someone who has joined and is waiting to be let in, sees nothing of the parade and changes nothing in it.
- A leader sees the whole parade, and adds, changes and removes only their own sections.
- Only a director orders the sections, chooses where the drummers rejoin, sets the avenue, the booths and the timing, hands a section to another leader, and approves.
- Only a director lets people in and gives roles.
- Only a director is shown, or sent, anyone else's email address.

The parade:
- A partly filled row is as long as a full one.
- Every section is counted exactly once. That includes the drummers, wherever they rejoin.
- There is at most one section of drummers, and they can only rejoin behind a section that starts behind them.
- Every performance is counted exactly once at every booth, wherever the drummers rejoin. Halts never overlap.
- At the pace shown, with every halt, everyone is over the finish line within the time limit.
- The lateness in the warning is what the school would really have at the comfortable pace, with every halt.
- The times that leaders are told agree with the drawing, in which nobody moves during a halt.
- The halts leave at least 60 seconds of the planned time for walking.
- No two sections are ever drawn on the same stretch of the avenue.
- Moving only the start moves every clock time by the same amount, and changes no length, pace or time taken.

The forms:
- A form saves the number that was typed, or refuses it. A comma never makes it ten or a hundred times larger.

The approval:
- Every screen that gives a section's saved times says whether the parade is approved.
- No approval is given to a parade in which anyone has to walk faster than 100 m/min.
- Any change in a section's length, kind or performance clears the approval, even with no booths, and so does adding or removing a section. The kinds are dancers, float and drummers.
- Any change to the order, the drummers' stop, the avenue, the booths or the clock clears the approval, apart from moving only the start. That includes the comfortable pace, and a new start that's saved along with any of them.
- Moving only the start never gives an approval, and never takes one away. The approval keeps its director, date and time.
- A director never approves lengths, kinds, performances, an order, a stop, booths or a course other than those on their screen. The course includes the start.

## Other rules
- The clock runs from the first row's step over the start line until the last row is over the finish line. So the school walks the avenue and then its own length.
- A section's length is its rows times their spacing, so the last row has room before the next section. Nothing else is added between sections.
- The sections that pass the bay walk faster until the drummers' gap is closed, and are told when and how fast, and to stand still for any halts meanwhile.
- There are up to six judges' booths, each at its own whole meter, strictly between the start and the finish. They're entered in any order, and saved and numbered from the start line. An avenue that would leave one outside is refused.
- A section of any kind has a performance of 0 to 300 whole seconds, set by whoever may change the section. It starts out as 0, which means none.
- When a performing section's front first reaches a booth, the whole school stands still for that performance. That includes those who are waiting to enter, and those who are closing the drummers' gap, who then carry on closing it.
- Sections that reach booths at the same moment take turns, in starting order. Moments are told apart to a centimeter of the school's walk. A section that waits for its turn is told both when it reaches the booth and when it performs.
- Drummers whose bay is at a booth perform there once, as they step in. Their wait includes any halts that fall in it.
- The school's pace is its distance over the walking time, which is the planned time less all the halts. The pace for closing the gap is a walking pace too, and the warnings and the limit for an approval go by these.
- Every time includes the halts before it. Whatever happens just as a halt begins is timed then. The second at which a halt ends is the first in which the school is drawn walking again.
- The totals always give the standing and walking times, even with no booths. The halts are only listed if there are some.
- A change that would leave less than 60 seconds of walking time is refused, with how long the halts would take and how much time is planned. That includes loading the sample. The forms say so before it's sent.
- The avenue starts out as 700 m, with no booths, the bay at 500 m, 80 minutes from 22:00 and no time to spare. These aren't taken from any year's regulations.
- Times are worked out from the exact pace. The pace that's shown is rounded up to 0.1 m/min, and a clock time is the minute that a watch would show. The halts, a section's times at the booths and its cues for the drummers' stop have their seconds too, unless those are 0.
- The school's pace and the pace for closing the gap each get a warning if they're above the comfortable one, the school's first. That one says how late the last row would finish, which is the time to walk the whole distance at the comfortable pace, rounded up to a second, plus all the halts, less the planned time. A warning doesn't stop an approval.
- If the school's pace or the pace for closing the gap is above 100 m/min, the server refuses to approve, and Approve is disabled. Words beside it give each pace that's too fast, and the most that's allowed. Such a parade can still be saved, drawn and changed, and an approval that it had before this rule stays until it's cleared or withdrawn.
- Whoever adds a section leads it, and it goes last until a director moves it. A director may change any section.
- The start may move later or earlier, by any amount, across midnight and more than once. Screens that are open follow it.
- Saving the same booths in another order isn't a change, and a save with no change adds no line to the history.
- While the parade is approved, the avenue's form warns just when saving what's typed would clear the approval. If only the start differs, it says that the approval will stay. It says neither if nothing differs, or if what's typed can't be saved.
- Whenever the start changes, that save's one line in the history begins with the old and new times, as in "moved the start from 22:00 to 22:20". Any other changes follow in the same line.
- Number fields are text fields, so they have no arrows for stepping up and down. A comma stays in its field until the form is saved. One that separates thousands has exactly three digits after it, and no leading zero before it, so "0,100" is refused.
- A section's form warns before a change clears the approval, and the history gives the new length or kind, a performance's old and new seconds, and the booths' new places.
- A change that keeps a section's length, kind and performance, such as a new name, a new color or other rows, keeps the approval. So does handing it over. Only a new start, or a change that would clear an approval, stops one from an older screen. The director is then asked to look again, and a second press goes through. Withdrawing and starting over ask the same.
- A section's screen says whether the parade is approved above its times, in the same words as the parade's screen, and follows changes. It has no button to approve or withdraw, even for a director. The avenue's screen doesn't say, since its totals are for what's typed and not for what's saved.
- The Approve button is disabled while a section is being held in the order, and while a move or a place to rejoin is still being saved.
- While the drummers are set to rejoin behind a section, neither can be removed, or moved past the other. The director has to choose another place first.
- Drummers who are set to rejoin at the very end, and are already last, don't stop.
- Whenever a search hides any section, the printout says so above the timetable, as in 'Showing 2 of 5 sections, for the search "ana".' The screen has the search box, and no such line.
- A section stays in the parade when its leader leaves.
- The sample can only be loaded into an empty parade. Its first two sections perform for 75 and 45 seconds, and it leaves the booths as they are. Starting over removes every section, and keeps the avenue, the booths, the clock and the history.
- People may choose any name, and two may share one. Changes shows each author's current name, and a director sees their email address beside it.
- Text-direction marks in a section's or a person's name are accepted, and left out wherever the name is shown, in old lines of the history too. A name that has nothing else is shown as "Unnamed". Every new line of the history calls a section what the timetable does, though a line that was saved before that rule may have a blank.
- The history is never trimmed, and changes aren't limited in rate. A director can disable whoever abuses that.
