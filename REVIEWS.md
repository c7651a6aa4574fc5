# Reviews

## 2027-01-09, of 9e12233 (a late start keeps the approval)
**No bug was found.**

### What was tried
All of it was on the built server, with the page in Chromium.
- **The start:** typed later, earlier and across midnight with a leader's screen open, with a new limit, with the booths in another order, by a leader, and by two directors at once, one of them offline.
- **The sums, as the page runs them:** 120 random parades, with the bay and the booths at the avenue's ends and at the same place, and three with 100 sections of 40 km. Every entry, finish, halt and pace on the screen matched a separate model in exact fractions.
- **Doing things twice or late:** double clicks on Approve, Withdraw, Save and Add. Approving, removing, starting over, moving and editing just as someone else changes the parade.
- **People:** a visitor, someone who's waiting, a leader who's disabled with a screen open, joining with an invited address, and two directors demoting each other 40 times.
- **Odd text:** a decimal comma, starts such as 24:00 and 22:00:30, made-up history cursors, and blank, long, emoji, Hebrew and Arabic names.
- **Failures:** a kill amid hundreds of saves lost none that was answered. A journal that's cut short is refused. A phone that loses the server says so, and catches up.
- **Size:** with 100 sections and 600 halts, each screen opens, and follows a new start, within 1.5 s. The sample's printout was looked at too.

### For the owner to decide
Each was seen, and none breaks a rule in SPEC.md or NOTES.md. The likeliest to hurt is first.
1. **A section's own screen never says whether the parade is approved.** Ana has Baianas' screen open, with her times for the booths, and the director withdraws the approval. Not a word on it changes. Only the parade's screen tells her that the times may change. Should this one too?
2. **The warning about a comfortable pace can overstate the distance left.** Take the ticket's parade, with a comfortable pace of 15 and Veterans performing for 300 s. It says that "the last row would still be 400 m from the finish when the planned time ends". At that pace, Veterans reach booth 1 after 50 minutes and are still performing there at 53, with the last row 280 m from the finish. The figure counts all 13 minutes of halts, though only 5 would have passed. NOTES.md has the warnings go by the walking time, and this one does appear just when it should. Should the figure or its words change?
3. **An old approval of a parade that nobody can walk outlasts a new start.** With src/earlier_data/ and the start moved to 22:20, a leader reads "Approved", above a warning that closing the gap takes 840.4 m/min. Before this ticket, a late start would have cleared it. It only affects data from before the limit on pace.
4. **A new start stops an approval or a withdrawal from a screen with the old one.** That's the open question in NOTES.md. The director is told to look again, and nothing is lost.

The other gaps that README.md and NOTES.md name are as they say, and the owner has settled them: a leader can take the name "Director" in other leaders' eyes, and changes aren't limited in rate.
