# Notes

## Open questions about the spec
There are none.

## Rules that must always hold
Who may see and do what:
- "Anyone" means anyone who is signed in, and people only get an account when a foreman invites them.
- A visitor who isn't signed in sees nothing of the shop, and changes nothing.
- An operator sees every setup, test, start and saved part. They report tests, exclude their own, get cutting lengths and save parts.
- A foreman can do all that too. Only a foreman lists, edits or retires a setup, starts one afresh, manages accounts, or sees email addresses.
- There may be several foremen, who all have the same powers.

Invitations:
- An invitation belongs to whoever last sent it.
- Once someone stops being a working foreman, no waiting invitation that's recorded as theirs lets anyone in. Disabling or demoting them withdraws each one, whatever its role, and enabling or promoting them doesn't bring it back. People who have accepted stay.

Tests:
- Nobody reports a test in someone else's name.
- A test's legs add up to more than its flat length. The difference is what the bend took.
- A setup's tests are numbered from 1, with no gaps.
- A test is never deleted, altered or moved to another setup. A wrong one is excluded.
- Only a foreman can exclude another person's test, and must give a reason. Excluding one's own needs none.
- An operator can only put back a test of their own that they excluded themselves. A foreman can put back any.
- Who excluded a test or put it back, when and why, stays on record.

Setups:
- No two setups in use have the same metal, thickness and tooling.
- Once a setup has a test, its metal, thickness, unit and tooling never change.
- A setup is never deleted, and one that's retired takes no more tests or starts.

Starts:
- Every setup begins at test 1. A foreman can start it afresh from any of its tests, or from the next to be reported, but not from where it already starts. They must give a reason.
- The latest start is the one in force, even if it's from a test before the previous one's.
- A test counts if it's at or after that start, and isn't excluded. Those before the start are "earlier", and can be excluded or put back like any other.
- Every start stays on record, with who made it, when, from which test and why. It changes no test, ruling or other setup, and never frees a setup's metal, thickness, unit or tooling.
- A start is refused if the setup has had a test, ruling or start that the foreman's screen hadn't yet shown.

Cutting lengths:
- The cutting length is the sum of the outside legs, minus the setup's median difference once for each bend.
- The median comes from all of that setup's tests that count, and from nothing else. If it has none, there's no cutting length.
- A shift changes no length.
- The range runs from the lowest difference among those tests to the highest, as if every bend of the part took that much. It isn't a statistical tolerance.
- There's no length unless each leg is longer than the median.
- Nobody is told to cut a length of zero or less, or one outside the range that's shown with it.
- No length is shown for legs that were entered in one unit, on a setup in the other, until the person chooses to keep the numbers.
- A part's bend lines are in order, apart from each other, and inside the flat.

Other tooling:
- Each row under "On other tooling" gets its figures from that setup's own tests that count, and from no others.
- The list never changes the part's own length, or stands in for one that's missing. It's never printed.

Names:
- No new name of a person, metal, tooling or part has an invisible character that steers the direction of text: U+061C, U+200E, U+200F, U+202A to U+202E, or U+2066 to U+2069. It's refused, with the reason. Any script is welcome.
- Such a name that's already saved stays, and works, until it's changed. It can't be given to anyone or anything else, so the form for a setup doesn't offer it.

Printouts:
- Whatever is printed while the screen says that the server isn't answering says that it may be out of date. It says so on any screen, whatever was pressed or dismissed, until the figures are current again. A part's printout says so on every sheet.
- Every sheet of a printed part ends with the part's name, or "Unsaved part", and the date and time of printing. That foot is whole and at the sheet's bottom, wherever the screen is scrolled to and whatever the tab has printed before. No sheet has only that.
- On A4 and Letter, the box with a part's answer is whole on one sheet, and each drawing is on the same sheet as its heading. The list of bend lines may run on. No length, range or bend line is missing or covered.

Saved parts:
- A saved part is never edited, and its setup always exists.
- Only the person who saved a part, or a foreman, can remove it.

## Other rules that a user would notice
- Each setup is in millimeters or in inches, and so are its tests and parts. Nothing is converted.
- With an even number of tests, the median is halfway between the middle two.
- A report is refused if a leg is as long as the flat strip, since no right-angle bend gives that.
- Once three tests count, any of them that's more than a fifth away from the median is marked "far off", in the table and by its shape on the plot. It still counts.
- To find a shift, go back from the newest test that counts, for as long as each is more than 3% above the median, or each is more than 3% below. Tests that don't count are skipped, and three or more make a shift.
- A shift is marked in the lists of setups and saved parts, beside any other mark. The setup's page and each length warn of it, with how many tests, the first one's number, and their median against the setup's. Beside a length, the warning says what that comes to over the part's bends.
- The form for starting afresh suggests the shift's first test, or else the next, and keeps that number while it's open. It shows how many tests would count, and the median and each of the setup's saved parts' lengths, before and after. If a test, ruling or start arrives while it's open, the next press is held back once.
- The form isn't offered on a setup that has no tests, and can't be confirmed until the saved parts have loaded.
- A start's reason has up to 300 characters, like a ruling's. The setup's page lists every start.
- A length that rests on a start after test 1 gives that start's test, date and reason, on paper and in the list of saved parts too. So does a part's sheet that has no length because no test counts or a leg is too short.
- The plot and the table tell earlier tests from excluded and counting ones, even when none counts. One that's both earlier and excluded shows as excluded. The plot marks a start after test 1, and draws the median and range only from there on.
- The plot's axis spans every test that isn't excluded. An excluded test that's beyond it is drawn at the edge, with an arrow. If all are excluded, there's only a plot if some are earlier, and it spans them all.
- Wherever a mark on the plot can be seen, pointing, clicking or tapping there names and opens its test. So does a near miss beside a lone mark. Where marks overlap, it's the later one, which is on top.
- On a phone, the foreman's actions on a setup stay together in one row.
- 0.125 in is the same thickness as 3.175 mm.
- A name or a reason that has only spaces and invisible characters counts as none.
- Invisible characters otherwise make no difference to the name of a person, a metal, a tooling or a part, and nor do case, or the kind or number of spaces between its words. Except in a part's name, a space only counts between two digits, so "V 12" is "V12", but "1 1/16" isn't "11/16".
- Lengths are entered with up to four decimals, up to 100,000. Medians and cutting lengths are never rounded.
- A part has 2 to 20 legs, and gets no length while one is blank. Which way each bend goes doesn't change the length.
- A new part's legs stay in their tab, even through a reload, until it's closed or signed out. After a reload or a copy they have no trailing zeros, so 4 reads "4".
- A save that works is followed by no notice that typing may have been lost. A part's name that's erased with its field is quoted in one.
- Text in a leg's field that isn't a length is cleared once it's entered, with a message.
- Legs keep the unit that they were entered or copied in, and their fields show it. While the setup is in the other unit there's no drawing or saving either. The page names both units, and offers to clear the lengths, which leaves the bends, or to keep the numbers.
- Legs that are all blank have no unit. Those entered with no setup chosen take the unit of the first one chosen, and so do those that an open tab kept before legs had units.
- A shape asks before it drops legs that have lengths, and says how many of those would go. Declining changes nothing. Blank legs go without asking, and aren't counted.
- If a wild test would take a range below zero, it starts at zero.
- A bend line marks the middle of its bend, and is rounded to 0.01 mm or 0.001 in. If a leg is closer than that to the median difference, the part's lines have up to five decimals, so that they stay apart.
- A drawing's labels stay clear of each other, on screen and on paper. Where there's no room, the longer leg or the earlier bend keeps its label. The sum and the list of bend lines have every figure.
- A retired setup isn't offered for new parts, but still gives lengths, with a warning. If it's listed again, the new one starts with no tests.
- "On other tooling" comes last, after the part's own answer, warnings and drawings, and is much quieter than the answer. It's on a saved part's page, and on Cut a part once a setup is chosen and every leg is entered, even if that setup is retired or gives no length.
- It has a row for every other setup in use with the same metal and thickness, matched as when a setup is listed. With none, there's no list or heading.
- A row gives the tooling, the length, the range, how many tests count, the marks from the list of setups, and any start after test 1. It follows new tests, rulings and starts. If it has no length it says why: no test counts, a leg is too short, or the setup is in the other unit from the legs.
- Rows are in order of tooling, with numbers by their value. That includes decimals, such as 0.75, .75 and 0,75, and fractions of an inch down to 64ths, such as 3/4, ¾, 1 1/2 and 1-1/2. Any other slash parts two numbers, as in V12/88.
- Choosing a row on Cut a part switches to its setup, keeps the legs and bends, and brings the answer into view. On a saved part, it copies the part to a new one on that setup, and saves nothing. Either way the legs keep their unit.
- A saved part needs a name that no other part has. Its cutting length follows its setup's tests, and it says so when that differs from the length it was saved with.
- A printed part has its setup, length, range, bend lines and warnings. The time of printing is by the device's clock.
- Printing leaves the screen scrolled where it was, by the Print button or the browser's menu.
- Print doesn't wait for the server, so it works in an outage. A connection that dies silently takes about 40 seconds to notice, and a printout in that time has no warning.
- A printout also says that it may be out of date while a save is unanswered, since the page can't follow changes meanwhile. The page is printed in place of an open dialog if it has that warning, or if the dialog only asks a question.
- There are no quotas on what one person can save.
- People choose their own names, and old tests and rulings show a person's present name. One that's given up is free, but nobody can take, or be invited under, a name that's in use. A foreman who is added by ADMIN_EMAIL starts as "Foreman", or "Foreman 2" and so on if that's taken.
