# Reviews

## 8 January 2027, of c027b1f
I found two bugs, and no wrong total, verdict or suggestion.

### Bugs
**1. A window whose folder was renamed overwrites another commission, and nobody is told.**
- Input:
  1. In window A, run `tmp/main job`. Enter the year 857 and the word `be lam dal te`, and leave it open.
  2. Run `mv job fetih`.
  3. In window B, run `tmp/main job`, which starts a new commission. Enter the year 1448, the client Ayşe and the word `elif`, and quit. job/commission.json now has Ayşe's commission.
  4. In window A, press `l` and then `q`.
- Right answer: Ayşe's commission is kept, and A either saves to its own commission or says that it can't. Rule 7 of NOTES.md says that what I've entered isn't lost without my being told. No file was edited by hand, so README.md's warning about that doesn't cover it.
- What it did: job/commission.json has A's commission, of 857, and all of Ayşe's is gone. fetih/commission.json lacks A's lock. Neither window warned, and both exited with 0. It's the same if B is still open at step 4. Without step 3, A rightly says "Not saved".

**2. The end of a suggestion that's taller than its panel can't be seen.** This is minor, since it takes a very long line or a small window, and a taller window shows it all.
- Input: on a screen of 80 by 24, enter the year 2779, and 59 places of `be lam dal ye elif` with no reading. Add a 60th, `elif`, with the alternatives `be dal`, read as "first", and `elif he`, read as "second". Press `f`. README.md's "Speed" has a line of 60 places too.
- Right answer: she can see which word each suggestion uses, by rule 9. NOTES.md also says that text which is cut off gets an ellipsis.
- What it did: it says "2 lines make the year", and shows the same first 52 words for each, with no ellipsis. The changed word, the number of changes and the total never show. Up, Down, Page Up, Page Down, Home, End, Right, Tab and the wheel change no text on the screen but the scroll bar.

### For the owner to decide
README.md or NOTES.md allows each of these, but they could hurt. I saw each happen.
- **A sheet that's swapped while the program runs.** Put an earlier round's proof-sheet.txt back, and there's no warning, even after more keys. She could send the old wording. Should the sheet be read again?
- **A commission.json that's changed while the program runs.** A hand edit of the year was overwritten at the next change, with no message. If the file is deleted, `q` exits with 0 and doesn't write it again, so the commission that was on the screen is gone. Should it check the file before it saves or quits?
- **Two rounds on one day.** Both sheets have the same `Issued` line, and the second replaces the first, so the date doesn't say which one the client approved.
- **A date that's changed by hand** to another valid one gets no warning, and nor does a date that's removed.
- **A zone that the computer knows, and the program doesn't.** At 19:08 on 7 January in New York, the sheet said `Issued 8 January 2027 (UTC)`, where `date` gave the 7th. That was with TZ naming a zone file outside /usr/share/zoneinfo, by its path or through TZDIR, and with `TZ=right/America/New_York`.
- **Ctrl-C in a form** quits and drops what was typed there, without asking. She may press it to copy.

### What I tried
All of it was on the built program, in a terminal.
- README.md's example, and 60 random commissions with locks, unknown letters and adjustments. The number of exact lines, and the sheet's total for the last suggestion, agreed with trying every combination.
- 40 sessions of 600 random keys, clicks and resizes, with screens as narrow as one column. None panicked, and each commission opened again.
- 32 settings of the time zone, by name, path and rule, at an hour when New York and UTC had different days.
- Sheets that were undated, misdated, cut short, doubled, empty or in CR LF.
- A commission.json that was cut short, empty, doubled, of a later version, or had a repeated or unknown field. Each was refused and left alone.
- A second window, a folder that's reached by a link, and one commission inside another. A commission.json that's itself a link out of its folder is refused, with a message that's meant for a programmer.
- An undo just before `q`, Ctrl-C, each of four signals or closing the terminal. It was always saved.
- Odd amounts, pasted text, Arabic script, an emptied table and small screens. A reading that's only an invisible mark leaves its word with a blank title, though its letters are shown and counted.
- 60 places of 40 words, with 40 adjustments. The search took 0.3 s with a subtraction of 10,000, and 1.6 s with 100,000. With words worth up to 9999, that became 4 s, and 20 s with 300,000. So README.md's "100,000 or more takes about a second and a half" isn't a limit, but no real verse comes near it.

## 8 January 2027, a second review, of de65ebf
I looked where the review above didn't, and found two more bugs. I saw no wrong total or verdict. The code hasn't changed since that review, so its two bugs are still open.

### Bugs
**1. Arabic script puts the proof sheet's letters and numbers under the wrong headings.**
- Input: enter the year 857, `be lam dal te` with the reading `بلدة`, and `tı ye be te` with the reading `طيبة`. Press `p`, and open the sheet in a viewer that shows Arabic from right to left. I drew it in a monospace font with Pango, which lays out text for GTK's editors.
- Right answer: the client sees each letter under Letter and its value under Value. SPEC.md says that the sheet shows every letter's contribution for the client, and so does rule 6. An Ottoman line is written in this script, and the forms accept it without a warning.
- What it did: each word's first row is out of place, as below, where `####` stands for the Arabic word. The Value column lacks the 2 and the 9, so it adds up to 846, above a total of 857.

      Word  Letter  Value  Word total  Running total

      be          2                          2  ####
            lam        30                         32

- It's worse if she names her letters in that script. Add `ب`, `ل`, `د` and `ت` to the table, worth 2, 30, 4 and 400, and spell "beldetün" with them. The letter and numbers of each row are then shown in reverse order. The letters are under Running total, 30, 4 and 400 are under Word total, and nothing is under Value.
- The file's bytes are in the right order, so a terminal that doesn't reorder Arabic hides this. With every line forced to run from left to right, in FriBidi, the readings are in place but the named letters' rows are still reversed. She can't mend it by pasting a left-to-right mark, since the sheet leaves that out.

**2. In a short window, the sheet's warning hides "Not saved", and work is lost without her being told.** This is minor, since it takes a failing save and a window of about ten rows or fewer.
- Input:
  1. On a screen of 80 by 8, enter the first four rows of README.md's example, and press `p`.
  2. Rename the commission's folder, to stand for a drive that's unplugged.
  3. Add the word `elif`, wait a second, and close the window.
- Right answer: the screen says that saving failed, by rule 7, and by NOTES.md's "If saving fails, the screen says so". Without the `p`, that same screen does say "Not saved".
- What it did: it shows the new word, its total, and "The proof sheet is out of date.", with an ellipsis at the row's end. It never says "Not saved", and the word isn't in the saved commission. If the line and the verdict take two rows each, it's the same at 80 by 10.

### For the owner to decide
I saw each of these happen, and no rule forbids them.
- **Ctrl-Z suspends the program,** and she may press it to undo. The worksheet vanishes, and running the command again says "that commission is open in another window", though there's no other window. `fg` brings it back with nothing lost, but neither the message nor README.md says so.
- **An adjustment with a reason and no amount** closes its form with no message, and the reason that she typed is dropped. NOTES.md allows that. Should the form be refused instead?

### What I tried
All of it was on the built program, in a terminal.
- 150 sessions of 120 random steps, typed ahead, over words, locks, the year, numeric adjustments, the value table and undo. Each saved commission was the same as a separate model's, and no panic was printed.
- 40 kills by SIGKILL during a stream of changes and `p`. Both files were always whole, and at most the last 0.2 s of work was lost.
- Ctrl-Z with a form open, and closing the terminal while it was suspended with an unsaved change. Nothing was lost.
- About 30 command lines, with odd folder names, and with `--table-from` first, through a link, or naming its own folder, its parent or a missing one. Piped input and output were refused.
- A folder that was copied with hard links, a commission.json that's a link within its folder, a sheet that's a link out of it, and files of mode 600. No other commission or outside file was changed, and the modes were kept.
- A commission.json with a letter listed twice, a value that's null, a fraction or text, or a choice that's out of range. Each was refused. One with a byte order mark opens.
- A paste outside a form, a paste of several lines, a click behind a form, nine odd years, a negative total, long reasons and names, and renaming a locked word's letter. A zero-width non-joiner, which Ottoman spelling uses, reaches the sheet.
- Typing all of 60 places of 40 words in one run. The 47,000 keys took 31 s, and memory peaked at about 840 MB.
