# Reviews

## 2027-01-09, of 9e12233 (a late start keeps the approval)
**No bug was found.**

### What was tried
All of it was on the built server, with the page in Chromium.
- **The start:** typed later, earlier and across midnight with a leader's screen open, with a new limit, with the booths in another order, by a leader, and by two directors at once, one of them offline.
- **The sums, as the page runs them:** 120 random parades, with the bay and the booths at the avenue's ends and at the same place, and three with 100 sections of 40 km. Every entry, finish, halt and pace on the screen matched a separate model in exact fractions.
- **Doing things twice or late:** double clicks on Approve, Withdraw, Save and Add. Approving, removing, starting over, moving and editing just as someone else changes the parade.
- **People:** a visitor, someone who's waiting, a leader who's disabled with a screen open, joining with an invited address, and two directors demoting each other 40 times.
- **Odd text:** a decimal comma, starts such as 24:00 and 22:00:30, made-up history cursors, and blank, long, emoji, Hebrew and Arabic names.
- **Failures:** a kill amid hundreds of saves lost none that was answered. A journal that's cut short is refused. A phone that loses the server says so, and catches up.
- **Size:** with 100 sections and 600 halts, each screen opens, and follows a new start, within 1.5 s. The sample's printout was looked at too.

### For the owner to decide
Each was seen, and none breaks a rule in SPEC.md or NOTES.md. The likeliest to hurt is first.
1. **A section's own screen never says whether the parade is approved.** Ana has Baianas' screen open, with her times for the booths, and the director withdraws the approval. Not a word on it changes. Only the parade's screen tells her that the times may change. Should this one too?
2. **The warning about a comfortable pace can overstate the distance left.** Take the ticket's parade, with a comfortable pace of 15 and Veterans performing for 300 s. It says that "the last row would still be 400 m from the finish when the planned time ends". At that pace, Veterans reach booth 1 after 50 minutes and are still performing there at 53, with the last row 280 m from the finish. The figure counts all 13 minutes of halts, though only 5 would have passed. NOTES.md has the warnings go by the walking time, and this one does appear just when it should. Should the figure or its words change?
3. **An old approval of a parade that nobody can walk outlasts a new start.** With src/earlier_data/ and the start moved to 22:20, a leader reads "Approved", above a warning that closing the gap takes 840.4 m/min. Before this ticket, a late start would have cleared it. It only affects data from before the limit on pace.
4. **A new start stops an approval or a withdrawal from a screen with the old one.** That's the open question in NOTES.md. The director is told to look again, and nothing is lost.

The other gaps that README.md and NOTES.md name are as they say, and the owner has settled them: a leader can take the name "Director" in other leaders' eyes, and changes aren't limited in rate.

## 2027-01-09, of 29f8415 (where the review above didn't look)
**No bug was found.**

### What was tried
All of it was on the built server, with the page in Chromium.
- **Open screens against fresh ones:** eight screens stayed open through 400 random requests, of which 296 went ahead. After every 25, each read just as a newly loaded one did, leaving aside the player.
- **Ordering:** dragging by mouse and by finger, offline, and while a leader adds a section. The drummers' place was chosen by the arrow keys on a slow line.
- **Half-typed forms:** reloading, leaving and going Back, switching the kind, two edits that only clash together, and a section that's changed or handed away meanwhile.
- **Mail, through a stand-in relay:** one that's down across a restart, and refused and hanging addresses among good ones. Accented addresses, and links that were used, replaced, withdrawn or sent to someone who's since disabled.
- **Accounts:** a director who's demoted with five screens open, Back after signing out, a second person signing in over an ended session, and ADMIN_EMAIL set to a demoted, an invited and a new address. The request that keeps screens up to date gave a newcomer nothing of the parade, and a leader no address.
- **Running it:** behind an HTTPS proxy, two servers on one folder, a folder reached by a link, DATA_THERE with no data, and a disk that refuses writes, which lost no answered save.
- **The night:** 100 leaders signing in at once, 40 screens following a new start (0.3 s), ten tabs in one browser, and a phone that sleeps through a restart. With 100 sections and a processor slowed sixfold, the parade opens in 2.1 s. A history of 32,000 lines pages with no line repeated.
- **Reading it:** each screen at 360 px, other time zones, and sorting and searching accented names.

Backups are still untried, since `stet deploy docker` needs a tool that this machine lacks. So is any browser but Chromium.

### For the owner to decide
Each was seen, and none breaks a rule in SPEC.md or NOTES.md. The likeliest to hurt is first. The four above still stand.
1. **A decimal comma isn't always caught.** In a browser that's set to English, the field drops the comma, and the form refuses "1,5" with "You typed 1,5, which this field would take for 15". But if Ana types "1,56" as Baianas' spacing and presses Backspace, or types "1,5" and reloads, Save goes ahead with 15 m. Baianas go from 100 m to 600 m, and the approval is cleared. The field and the preview do show 15 m and 600 m first. Since Rio writes a comma, should the form take one?
2. **A printout doesn't say that its timetable was searched.** With "ala" in the search box, the page for printing has 6 of 27 sections under "Timetable". The box isn't printed, so only the totals hint that some are missing. Should it print them all, or say so?
3. **A long name with no spaces widens other people's screens on a phone.** With a section named by 60 W's, and the drummers rejoining behind it, the parade's screen is 809 px wide on a 360 px phone, and the order's is 1,005 px. A 60-character name with spaces fits.
4. **A refused move's notice stays after later moves succeed,** until it's dismissed. So "The drummers have to start ahead of…" can stand beside an order that's saved and fine.
