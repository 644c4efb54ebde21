# Reviews

## 2027-01-08, of 1c9d24f
Two bugs, both small. I found no wrong length, range or bend line, and no saved data that was lost.

### What I tried
I ran the built server with Chromium, and some scenes that aren't committed.
- 40 random parts of 2 to 20 legs, each on five setups with exclusions and starts. Every length, range, bend line and row of other tooling matched Python's, both saved and copied.
- Odd numbers in five languages, reloads, Back and Forward, double clicks, nine tabs at once, and screens from 320 to 1,280 pixels wide.
- A stranger, an operator on a foreman's calls, one request sent 16 times at once, two foremen demoting each other, and the links of invitees who were disabled or whose sender was demoted.
- A killed server, a frozen tab, a silent outage, and a session that ends while a part is open.
- 13,000 tests, 5,000 of them on one setup, with 20,000 saved parts. Nothing took more than 1.5 seconds.
- PDFs of parts with 2 to 20 legs, saved and unsaved, with and without warnings, on A4 and Letter.

### Bugs
**1. A part that just fills a sheet is printed with no time of printing on it.**
- Input: list 1.5 mm Mild steel on V12, with tests that took 2.62, 2.70, 2.58, 2.65 and 2.66 mm. Save "Deck 11", with 11 legs of 50 and every bend up. Print it on A4, with Chromium's default margins.
- Right answer: the sheet with the length ends with "Deck 11" and the date and time. NOTES.md says that each sheet does, since two printouts of one part can differ.
- What it did: sheet 1 has 523.50 mm and all ten bend lines, but no foot. Its only date is the day that the part was saved. Sheet 2 has nothing but "Deck 11 Printed …", so it's likely to be thrown away.
- It depends on the height, and 10 or 12 legs print properly. It happened in 6 of 152 printouts. Others were 8 legs on Letter with "rests on only 1 test", and 9 legs on A4 with a shift.

**2. An operator can make their tests and rulings show under a colleague's name.**
- Input: the foreman is "Foreman". Ann, an operator, changes her name to `\u{202e}nameroF\u{202c}`, whose two invisible characters turn the letters round. She reports two tests, and excludes one.
- Right answer: the name is refused, as plain "Foreman" is, or else it doesn't read as his. NOTES.md says that invisible characters make no difference to a name, that nobody can take one that's in use, and that nobody reports a test in someone else's name.
- What it did: it accepted the name. The foreman's table shows both tests as by "Foreman", and one as "Excluded by Foreman". The plot's legend has "Foreman" twice. She gains no powers, and it takes intent.

### For the owner to decide
I saw each of these. The notes allow them, or don't say.
- **An unsaved part's warnings can be printed on another sheet from its length.** Cut a part prints its fields and buttons first. With 8 to 13 legs on A4, or as few as 6 on Letter, the length was on sheet 1 and "This setup has shifted" on sheet 2. So was "This setup is retired". A saved part kept its length and shift on one sheet.
- **Choosing a row on a saved part erases the tab's unsaved legs,** without asking, as "Copy to a new part" does. I entered 40 and 60, opened a saved part and chose V16. Back didn't bring them back. A shape asks before it erases even one.
- **Some double-V dies are sorted as fractions of an inch.** The rows came as V16/32, V10/16, V12/16, V6, V6/10, V8, even on millimeter setups. The ticket has V8 before V16. Each row's figures are its own.
- **Letters that look alike make different names.** Ann can also be "Foreman" with a Cyrillic о (U+043E), so mending bug 2 alone won't stop someone who means to pass as a colleague.
- **A silent outage leaves an old length with no warning,** as NOTES.md says. I dropped a tab's traffic, and started its setup afresh. At 30 seconds it still printed 139.36 mm, where 138.60 was due. The warning had come by 35.
