# Notes

## Rules that must always hold
Who may see and do what:
- "Anyone" means anyone who is signed in, and people only get an account when a foreman invites them. A visitor sees nothing of the shop, and changes nothing.
- An operator sees every setup, test, start and saved part. They report tests, exclude their own, get cutting lengths and save parts.
- A foreman can do all that too, and all foremen have the same powers. Only a foreman lists, edits or retires a setup, starts one afresh, manages accounts, or sees email addresses.
- An invitation belongs to whoever last sent it. Disabling or demoting a foreman withdraws each waiting one that's recorded as theirs, whatever its role, and enabling or promoting them doesn't bring it back. People who have accepted stay.

Setups:
- No two setups in use have the same metal, thickness and tooling.
- Once a setup has a test, its metal, thickness, unit and tooling never change, even if that test no longer counts.
- A setup is never deleted, and one that's retired takes no more tests or starts.

Tests:
- Nobody reports a test in someone else's name.
- A test's legs add up to more than its flat length. The difference is what the bend took.
- A setup's tests are numbered from 1, with no gaps. None is ever deleted, altered or moved to another setup. A wrong one is excluded.
- Only a foreman can exclude another person's test, and must give a reason. Excluding one's own needs none.
- An operator can only put back a test of their own that they excluded themselves. A foreman can put back any.
- Who excluded a test or put it back, when and why, stays on record.

Starts:
- Every setup begins at test 1. A foreman who gives a reason can start it afresh from any of its tests, or from the next to be reported, but not from where it already starts.
- A test counts if it isn't excluded, and is at or after the latest start, even if that's from a test before the previous start's. Those before it are "earlier", and can be excluded or put back like any other.
- Every start stays on record, with who made it, when, from which test and why. It changes no test, ruling or other setup.
- A start is refused if the setup has had a test, ruling or start that the foreman's screen hadn't yet shown.

Cutting lengths:
- The cutting length is the sum of the outside legs, minus the setup's median difference once for each bend.
- The median comes from all of that setup's tests that count, and from nothing else, whether or not they have shifted. If none counts, or a leg is no longer than the median, there's no length.
- The range runs from the lowest difference among those tests to the highest, as if every bend of the part took that much. It isn't a statistical tolerance.
- Nobody is told to cut a length of zero or less, or one outside the range that's shown with it.
- No length is shown for legs that were entered in one unit, on a setup in the other, until the person chooses to keep the numbers.
- A part's bend lines are in order, apart from each other, and inside the flat.
- Each row under "On other tooling" follows these rules, with its own setup's tests. The list never changes the part's own length, or stands in for one that's missing, and it's never printed.

Saved parts:
- A saved part is never edited, and its setup always exists.
- Only the person who saved a part, or a foreman, can remove it.

Names:
- No new name of a person, metal, tooling or part has an invisible character that steers the direction of text: U+061C, U+200E, U+200F, U+202A to U+202E, or U+2066 to U+2069. It's refused, with the reason. Any script is welcome.
- Such a name that's already saved works until it's changed. It can't be given to anyone or anything else, so the form for a setup doesn't offer it.

Printouts:
- Whatever is printed while the screen says that the server isn't answering, or while a save is unanswered, says that it may be out of date. It says so on any screen, whatever was pressed or dismissed, until the figures are current again. A part's printout says so on every sheet.
- Every sheet of a printed part ends with the part's name, or "Unsaved part", and the date and time of printing by the device's clock. That foot is whole and at the sheet's bottom, wherever the screen is scrolled to and whatever the tab has printed before. No sheet has only that.
- On A4 and Letter, the box with a part's answer is whole on one sheet, and each drawing is on the same sheet as its heading. The list of bend lines may run on. No length, range or bend line is missing or covered.

## Other rules that a user would notice
Numbers and names:
- Each setup is in millimeters or in inches, and so are its tests and parts. Lengths are entered with up to four decimals, up to 100,000, and nothing is converted.
- A name or a reason that has only spaces and invisible characters counts as none. A reason has up to 300 characters.
- Invisible characters otherwise make no difference to the name of a person, a metal, a tooling or a part, and nor do case, or the kind or number of spaces between its words. Except in a part's name, a space only counts between two digits, so "V 12" is "V12", but "1 1/16" isn't "11/16".
- People choose their own names, and old tests and rulings show a person's present name. One that's given up is free, but nobody can take, or be invited under, a name that's in use. A foreman who is added by ADMIN_EMAIL starts as "Foreman", or "Foreman 2" and so on if that's taken.
- There are no quotas on what one person can save.

Setups and their plots:
- Once three tests count, any of them that's more than a fifth away from the median is marked "far off", in the table and by its shape on the plot. It still counts.
- A shift is marked in the lists of setups and saved parts, beside any other mark. The setup's page and each length warn of it, with how many tests, the first one's number, and their median against the setup's. Beside a length, the warning says what that comes to over the part's bends.
- The plot and the table tell earlier tests from excluded and counting ones, even when none counts. One that's both earlier and excluded shows as excluded. The plot marks a start after test 1, and draws the median and range only from there on.
- The plot's axis spans every test that isn't excluded. An excluded test that's beyond it is drawn at the edge, with an arrow. If all are excluded, there's only a plot if some are earlier, and it spans them all.
- Wherever a mark on the plot can be seen, pointing, clicking or tapping there names and opens its test. So does a near miss beside a lone mark. Where marks overlap, it's the later one, which is on top.
- A retired setup isn't offered for new parts, but still gives lengths, with a warning. If it's listed again, the new one starts with no tests.
- On a phone, the foreman's actions on a setup stay together in one row.

Starts:
- The form for starting afresh is offered once a setup has a test. It suggests the shift's first test, or else the next, and keeps that number while it's open.
- The form shows how many tests would count, and the median and each of the setup's saved parts' lengths, before and after. It can't be confirmed until those parts have loaded. If a test, ruling or start arrives while it's open, the next press is held back once.
- The setup's page lists every start. If the one in force is after test 1, its test, date and reason go with each length that rests on it: in the answer, on paper, in the list of saved parts and under "On other tooling". They also go with the reason that no test counts or a leg is too short.

Legs:
- A part has 2 to 20 legs, and gets no length while one is blank. Text that isn't a length is cleared once it's entered, with a message. Which way each bend goes doesn't change the length.
- A new part's legs stay in their tab, even through a reload, until it's closed or signed out. After a reload or a copy they have no trailing zeros, so 4 reads "4".
- Legs keep the unit that they were entered or copied in, and their fields show it. Legs that are all blank have none. Those entered with no setup chosen take the unit of the first one chosen, and so do those that an open tab kept before legs had units.
- While the setup is in the other unit there's no drawing or saving, and that's the reason given even if no test counts. The page names both units, and offers to clear the lengths, which leaves the bends, or to keep the numbers.
- A shape asks before it drops legs that have lengths, and says how many of those would go. Declining changes nothing. Blank legs go without asking, and aren't counted.

Parts:
- A bend line is rounded to 0.01 mm or 0.001 in. If a leg is closer than that to the median difference, the part's lines have up to five decimals, so that they stay apart.
- Where a drawing has no room for two labels, the longer leg or the earlier bend keeps its own. The sum and the list of bend lines have every figure.
- A saved part's page says when its cutting length differs from the length that it was saved with.
- If a new part loses its length, the field for its name goes too, and a notice quotes what was typed there.

Other tooling:
- "On other tooling" comes after the part's own answer, warnings and drawings, and is much quieter than the answer. It's on a saved part's page, and on Cut a part once a setup is chosen and every leg is entered, even if that setup is retired or gives no length. With no rows, there's no list or heading.
- A row gives the tooling, the length, the range, how many tests count and the marks from the list of setups, and follows new tests, rulings and starts. If it has no length, it gives the first of these that's true: no test counts, the setup is in the other unit from the legs, or a leg is too short.
- Rows are in order of tooling, with numbers by their value. That includes decimals, such as 0.75, .75 and 0,75, and fractions of an inch down to 64ths, such as 3/4, ¾, 1 1/2 and 1-1/2. Any other slash parts two numbers, as in V12/88.
- Choosing a row on Cut a part switches to its setup, keeps the legs and bends, and brings the answer into view. On a saved part, it copies the part to a new one on that setup, and saves nothing.

Printing:
- Printing doesn't wait for the server, and leaves the screen scrolled where it was, by the Print button or the browser's menu. A connection that dies silently takes about 40 seconds to notice, and a printout in that time has no warning.
- The page is printed in place of an open dialog if it says that it may be out of date, or if the dialog only asks a question.
