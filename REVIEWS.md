# Reviews

## 2027-01-08, of 1c9d24f
Two bugs, both small. I found no wrong length, range or bend line, and no saved data that was lost.

### What I tried
I ran the built server with Chromium, and some scenes that aren't committed.
- 40 random parts of 2 to 20 legs, each on five setups with exclusions and starts. Every length, range, bend line and row of other tooling matched Python's, both saved and copied.
- Odd numbers in five languages, reloads, Back and Forward, double clicks, nine tabs at once, and screens from 320 to 1,280 pixels wide.
- A stranger, an operator on a foreman's calls, one request sent 16 times at once, two foremen demoting each other, and the links of invitees who were disabled or whose sender was demoted.
- A killed server, a frozen tab, a silent outage, and a session that ends while a part is open.
- 13,000 tests, 5,000 of them on one setup, with 20,000 saved parts. Nothing took more than 1.5 seconds.
- PDFs of parts with 2 to 20 legs, saved and unsaved, with and without warnings, on A4 and Letter.

### Bugs
**1. A part that just fills a sheet is printed with no time of printing on it.**
- Input: list 1.5 mm Mild steel on V12, with tests that took 2.62, 2.70, 2.58, 2.65 and 2.66 mm. Save "Deck 11", with 11 legs of 50 and every bend up. Print it on A4, with Chromium's default margins.
- Right answer: the sheet with the length ends with "Deck 11" and the date and time. NOTES.md says that each sheet does, since two printouts of one part can differ.
- What it did: sheet 1 has 523.50 mm and all ten bend lines, but no foot. Its only date is the day that the part was saved. Sheet 2 has nothing but "Deck 11 Printed …", so it's likely to be thrown away.
- It depends on the height, and 10 or 12 legs print properly. It happened in 6 of 152 printouts. Others were 8 legs on Letter with "rests on only 1 test", and 9 legs on A4 with a shift.

**2. An operator can make their tests and rulings show under a colleague's name.**
- Input: the foreman is "Foreman". Ann, an operator, changes her name to `\u{202e}nameroF\u{202c}`, whose two invisible characters turn the letters round. She reports two tests, and excludes one.
- Right answer: the name is refused, as plain "Foreman" is, or else it doesn't read as his. NOTES.md says that invisible characters make no difference to a name, that nobody can take one that's in use, and that nobody reports a test in someone else's name.
- What it did: it accepted the name. The foreman's table shows both tests as by "Foreman", and one as "Excluded by Foreman". The plot's legend has "Foreman" twice. She gains no powers, and it takes intent.

### For the owner to decide
I saw each of these. The notes allow them, or don't say.
- **An unsaved part's warnings can be printed on another sheet from its length.** Cut a part prints its fields and buttons first. With 8 to 13 legs on A4, or as few as 6 on Letter, the length was on sheet 1 and "This setup has shifted" on sheet 2. So was "This setup is retired". A saved part kept its length and shift on one sheet.
- **Choosing a row on a saved part erases the tab's unsaved legs,** without asking, as "Copy to a new part" does. I entered 40 and 60, opened a saved part and chose V16. Back didn't bring them back. A shape asks before it erases even one.
- **Some double-V dies are sorted as fractions of an inch.** The rows came as V16/32, V10/16, V12/16, V6, V6/10, V8, even on millimeter setups. The ticket has V8 before V16. Each row's figures are its own.
- **Letters that look alike make different names.** Ann can also be "Foreman" with a Cyrillic о (U+043E), so mending bug 2 alone won't stop someone who means to pass as a colleague.
- **A silent outage leaves an old length with no warning,** as NOTES.md says. I dropped a tab's traffic, and started its setup afresh. At 30 seconds it still printed 139.36 mm, where 138.60 was due. The warning had come by 35.

## 2027-01-08, a second review, of f5309a8
Three more bugs. One lets an old length be printed with no warning. I found no wrong sum, and no saved data that was lost. The code is as it was in the review above, so its two bugs are still open.

### What I tried
I ran the built server with Chromium, by mouse, keys and touch, and looked where the first review hadn't.
- Outages that begin just before a save, slow and lost replies, a reload during a report, and typing before the page's script has come.
- Saving parts from typed, copied and reloaded legs. Half-typed reports and reasons, carried to another test, setup or unit. Two people taking turns at one browser.
- Pointing at each mark of plots with 10 to 200 tests, on three sizes of screen. The tables' searches, and odd numbers in the form for starting afresh.
- Inch lengths with three decimals, in browsers that use a decimal comma. Some were refused as ambiguous, and none was misread.
- A real mail relay that's down across a restart, or refuses an address. Odd and repeated addresses, and an ADMIN_EMAIL that's already an operator's or an invitee's.
- A data file that's cut short, emptied or has a bit flipped, a data folder behind a link, and two servers on one folder. Each either opened with all its tests, or refused to start and said why.
- Printing in dark mode and in landscape, and long names on every screen of a phone.

I didn't try `stet release`, the Dockerfile or out/backup.

### Bugs
The first two use 1.5 mm Mild steel on V12, with tests that took 2.62, 2.70, 2.58, 2.65 and 2.66 mm, and a part with legs of 20, 30, 50, 30 and 20.

**1. If Save part is pressed as an outage begins, an old length is printed with no warning for as long as the outage lasts.**
- Input: Ann has the part on Cut a part, and names it. Her connection is cut, and she presses Save part at once. Elsewhere, the foreman reports 2.84, 2.88 and 2.85 mm, and starts the setup afresh from test 6, so 138.60 mm is due. Ann can't save, so she prints from the browser's menu.
- Right answer: the paper says that its figures may be out of date. NOTES.md says that whatever is printed once the page has noticed an outage does.
- What it did: it printed 139.40 mm with no warning, after 10, 45, 90, 180 and 300 seconds. All that time the screen said "Waiting for the server", and from 45 seconds "The server isn't answering" too. Neither is printed.
- Without the press, the warning was on the paper within 10 seconds. It was also there when she pressed 15 seconds into the outage. A stopped server has the same effect as a cut connection.

**2. Saving a part whose legs were typed says that they "may not have been saved", though they were.**
- Input: on Cut a part, choose the setup and Hat, type the five legs and a name, and press Save part. Nothing is wrong with the network.
- Right answer: the saved part's page, with no warning. It was saved just as it was entered.
- What it did: that page opens under the notice "This page has changed, and your text may not have been saved. You had typed: “20 30 50 30 20”". It stays on every screen until it's dismissed, and each part adds another. On a phone, one covers the bar of links, and three cover half of the screen. It teaches people to dismiss the notice that also tells of real losses.
- It happened in every save after typing a leg, by the button or by Enter, even if just one leg of a copy was changed. It didn't with an untouched copy, or after a reload.

**3. Pointing at a test on the plot can name and open the next one.**
- Input: a setup has 50 tests, which took 2.65, 2.65, 2.62, 2.68 and 2.70 mm, over and over. Ann reported the odd ones, and the foreman the even ones. In a window 1,280 pixels wide, point at the very middle of test 6's dot, and click.
- Right answer: test 6, by Foreman. Its dot is in plain view, and no other covers it.
- What it did: the tooltip said "Test 7 by Ann: 2.65 mm", and the click opened test 7, with its button to exclude it. Only the dialog's number and name show that it's another test.
- With ordinary scatter, a mouse got a later test for 3 of 60 dots and 16 of 200 at that width, and for 13 of 60 at 390 pixels. It never did with 30 tests or fewer at 1,024 pixels or more.

### For the owner to decide
I saw each of these. The notes allow them, or don't say.
- **An operator can undo a foreman's putting back.** Ann excluded her test, the foreman put it back with a reason, and she excluded it again with none. A foreman can keep a test out, but can't keep one in.
- **The list of saved parts gives a length without its cautions.** A part on a setup whose only test was a slip, 12.65 for 2.65 mm, is listed as 87.35 mm and a green "Unchanged". A part on a setup with a far-off test has no mark either. Only the part's own page warns of those.
- **Correcting a leg erases the part's name.** With "Bracket 9" typed, I typed 25 over a leg of 40, and the name's field came back empty. A notice quotes the name.
- **A foreman isn't told when an invitation's mail is refused.** The relay answered 550, and People listed them as invited like anyone else. Only the server's log says so.
- **A long drawing number makes a saved part's page scroll sideways on a phone.** "ASM-2027-000114-REV-C_Bracket_Left_Hand_Outer_Support" made it 469 pixels wide on a screen of 390, and hid the name's end. No figure was cut off.
- **The ninth person on a plot has the first one's color.**
