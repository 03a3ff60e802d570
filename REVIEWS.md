# Reviews

## 8 January 2027, of c027b1f
I found two bugs, and no wrong total, verdict or suggestion.

### Bugs
**1. A window whose folder was renamed overwrites another commission, and nobody is told.**
- Input:
  1. In window A, run `tmp/main job`. Enter the year 857 and the word `be lam dal te`, and leave it open.
  2. Run `mv job fetih`.
  3. In window B, run `tmp/main job`, which starts a new commission. Enter the year 1448, the client Ayşe and the word `elif`, and quit. job/commission.json now has Ayşe's commission.
  4. In window A, press `l` and then `q`.
- Right answer: Ayşe's commission is kept, and A either saves to its own commission or says that it can't. Rule 7 of NOTES.md says that what I've entered isn't lost without my being told. No file was edited by hand, so README.md's warning about that doesn't cover it.
- What it did: job/commission.json has A's commission, of 857, and all of Ayşe's is gone. fetih/commission.json lacks A's lock. Neither window warned, and both exited with 0. It's the same if B is still open at step 4. Without step 3, A rightly says "Not saved".

**2. The end of a suggestion that's taller than its panel can't be seen.** This is minor, since it takes a very long line or a small window, and a taller window shows it all.
- Input: on a screen of 80 by 24, enter the year 2779, and 59 places of `be lam dal ye elif` with no reading. Add a 60th, `elif`, with the alternatives `be dal`, read as "first", and `elif he`, read as "second". Press `f`. README.md's "Speed" has a line of 60 places too.
- Right answer: she can see which word each suggestion uses, by rule 9. NOTES.md also says that text which is cut off gets an ellipsis.
- What it did: it says "2 lines make the year", and shows the same first 52 words for each, with no ellipsis. The changed word, the number of changes and the total never show. Up, Down, Page Up, Page Down, Home, End, Right, Tab and the wheel change no text on the screen but the scroll bar.

### For the owner to decide
README.md or NOTES.md allows each of these, but they could hurt. I saw each happen.
- **A sheet that's swapped while the program runs.** Put an earlier round's proof-sheet.txt back, and there's no warning, even after more keys. She could send the old wording. Should the sheet be read again?
- **A commission.json that's changed while the program runs.** A hand edit of the year was overwritten at the next change, with no message. If the file is deleted, `q` exits with 0 and doesn't write it again, so the commission that was on the screen is gone. Should it check the file before it saves or quits?
- **Two rounds on one day.** Both sheets have the same `Issued` line, and the second replaces the first, so the date doesn't say which one the client approved.
- **A date that's changed by hand** to another valid one gets no warning, and nor does a date that's removed.
- **A zone that the computer knows, and the program doesn't.** At 19:08 on 7 January in New York, the sheet said `Issued 8 January 2027 (UTC)`, where `date` gave the 7th. That was with TZ naming a zone file outside /usr/share/zoneinfo, by its path or through TZDIR, and with `TZ=right/America/New_York`.
- **Ctrl-C in a form** quits and drops what was typed there, without asking. She may press it to copy.

### What I tried
All of it was on the built program, in a terminal.
- README.md's example, and 60 random commissions with locks, unknown letters and adjustments. The number of exact lines, and the sheet's total for the last suggestion, agreed with trying every combination.
- 40 sessions of 600 random keys, clicks and resizes, with screens as narrow as one column. None panicked, and each commission opened again.
- 32 settings of the time zone, by name, path and rule, at an hour when New York and UTC had different days.
- Sheets that were undated, misdated, cut short, doubled, empty or in CR LF.
- A commission.json that was cut short, empty, doubled, of a later version, or had a repeated or unknown field. Each was refused and left alone.
- A second window, a folder that's reached by a link, and one commission inside another. A commission.json that's itself a link out of its folder is refused, with a message that's meant for a programmer.
- An undo just before `q`, Ctrl-C, each of four signals or closing the terminal. It was always saved.
- Odd amounts, pasted text, Arabic script, an emptied table and small screens. A reading that's only an invisible mark leaves its word with a blank title, though its letters are shown and counted.
- 60 places of 40 words, with 40 adjustments. The search took 0.3 s with a subtraction of 10,000, and 1.6 s with 100,000. With words worth up to 9999, that became 4 s, and 20 s with 300,000. So README.md's "100,000 or more takes about a second and a half" isn't a limit, but no real verse comes near it.
