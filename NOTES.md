# Notes

## Rules that always hold
Who may see and do what:
- A visitor, or someone who has joined and is waiting to be let in, sees nothing of the parade and changes nothing in it.
- A leader sees the whole parade, and adds, changes and removes only their own sections.
- Only a director orders the sections, chooses where the drummers rejoin, sets the avenue, the booths and the clock, hands a section to another leader, and approves. A director may change any section.
- Only a director lets people in, gives roles, and is shown or sent anyone else's email address.

The parade:
- A partly filled row is as long as a full one.
- Every section is counted exactly once. That includes the drummers, wherever they rejoin.
- There is at most one section of drummers, and they can only rejoin behind a section that starts behind them. While they're set to, neither can be removed or moved past the other.
- Every performance is counted exactly once at every booth, wherever the drummers rejoin. Halts never overlap.
- The halts leave at least 60 seconds of the planned time for walking. A change that would leave less, even loading the sample, is refused with how long the halts would take and how much time is planned. The forms say so before it's sent.
- At the pace shown, with every halt, everyone is over the finish line within the time limit.
- The lateness in the warning is what the school would really have at the comfortable pace. It's the time to walk the whole distance, rounded up to a second, plus all the halts, less the planned time.
- The times that leaders are told agree with the drawing, in which nobody moves during a halt.
- No two sections are ever drawn on the same stretch of the avenue.
- A form saves the number that was typed, or refuses it. A comma never makes it ten or a hundred times larger.

The approval:
- Every screen that gives a section's saved times says whether the parade is approved. The avenue's screen doesn't, since its totals are for what's typed.
- No approval is given if the school's pace, or the pace for closing the drummers' gap, is above 100 m/min. Approve is then disabled, beside words that give each pace that's too fast and the most that's allowed. Such a parade can still be saved, drawn and changed.
- The approval is cleared by adding or removing a section, and by any change to a section's length, kind or performance, even with no booths. It's also cleared by any change to the order, the drummers' stop, the avenue, the booths, the time limit, the time to spare or the comfortable pace. The kinds are dancers, float and drummers. Any other change to a section keeps it, such as a new name, color or leader, or other rows that are as long.
- The start can move either way, by any amount and across midnight. Moving only the start moves every clock time by that amount, on open screens too, and changes no length, pace or time taken. It never gives an approval or takes one away, and the approval keeps its director, date and time.
- A director only approves what's on their screen. After a new start, or a change that would clear an approval, a director with an older screen is asked to look again, and a second press goes through. Withdrawing and starting over ask the same. Approve is disabled while a section is being held in the order, and while a move or a place to rejoin is still being saved.

## Other rules
Lengths and times:
- A section's length is its rows times their spacing, so the last row has room before the next section. Nothing else is added between sections.
- The clock runs from the first row's step over the start line until the last row is over the finish line. So the school walks the avenue and then its own length.
- The planned time is the limit less the time to spare, and the walking time is that less all the halts. The school's pace is its distance over the walking time, and the pace for closing the gap leaves out the halts too.
- Each of those two paces gets a warning if it's above the comfortable one, the school's first. A warning doesn't stop an approval.
- Times are worked out from the exact pace. The pace that's shown is rounded up to 0.1 m/min, and a clock time is the minute that a watch would show. The halts, the times at the booths and the cues for the drummers' stop have their seconds too, unless those are 0.
- The avenue starts out as 700 m, with no booths, the bay at 500 m, 80 minutes from 22:00 and no time to spare. These aren't taken from any year's regulations.

The drummers' stop:
- The sections that pass the bay walk faster until the drummers' gap is closed. They're told when and how fast, and to stand still for any halts meanwhile.
- Drummers whose bay is at a booth perform there once, as they step in. Their wait includes any halts that fall in it.
- Drummers who are set to rejoin at the very end, and are already last, don't stop.

Booths and halts:
- There are up to six judges' booths, each at its own whole meter, strictly between the start and the finish. An avenue that would leave one outside is refused. They're entered in any order, and saved and numbered from the start line, so another order isn't a change.
- A section of any kind has a performance of 0 to 300 whole seconds. It starts out as 0, which means none.
- When a performing section's front first reaches a booth, the whole school stands still for that performance. That includes those who are waiting to enter, and those who are closing the drummers' gap, who then carry on closing it.
- Sections that reach booths at the same moment take turns, in starting order. Moments are told apart to a centimeter of the school's walk. A section that waits for its turn is told both when it reaches the booth and when it performs.
- Every time includes the halts before it. Whatever happens just as a halt begins is timed then. The second at which a halt ends is the first in which the school is drawn walking again.

Sections and people:
- Whoever adds a section leads it, and it goes last until a director moves it. It stays in the parade when its leader leaves.
- The sample can only be loaded into an empty parade, and has no booths of its own. Its first two sections perform for 75 and 45 seconds.
- Starting over removes every section, and keeps the avenue, the booths, the clock and the history.
- A name that has nothing but text-direction marks is shown as "Unnamed".

The screens:
- While the parade is approved, a section's form and the avenue's warn when saving would clear the approval. If only the start differs, the avenue's says that the approval will stay. It says neither if nothing differs, or if what's typed can't be saved.
- A section's screen gives the approval above its times, in the same words as the parade's screen. It has no button to approve or withdraw, even for a director.
- The totals always give the standing and walking times, even with no booths. The halts are only listed if there are some.
- Number fields have no arrows for stepping up and down, and a comma stays in one until its form is saved. A comma that separates thousands has exactly three digits after it, and no leading zero before it, so "0,100" is refused.
- Whenever a search hides any section, the printout says so above the timetable, as in 'Showing 2 of 5 sections, for the search "ana".' The screen has the search box, and no such line.

The history:
- A line calls a section what the timetable does. It gives a new length or kind, a performance's old and new seconds, and the booths' new places. Saving a form with no change adds no line.
- Whenever the start changes, that save's one line begins with the old and new times, as in "moved the start from 22:00 to 22:20". Any other changes follow in the same line.
- Each line has its author's current name, and a director sees their email address beside it.
- The history is never trimmed, and changes aren't limited in rate. A director can disable whoever abuses that.
