# Notes

## Open questions
There are none.

## Rules that must always hold
1. A line is called exact only when its total, with any adjustment that I stated, is the year.
2. A letter that isn't in my table is never counted as zero. A line that has one, in a word or in the adjustment in use, has no total.
3. A suggestion uses only the words that I entered for each place, and never changes a locked word.
4. If my words and my adjustments can make the year, the search finds a way.
5. An adjustment is shown wherever a total that includes it is shown.
6. The proof sheet shows every letter of the line with its value, and they add up to its total.
7. What I've entered isn't lost without my being told. What I type in a form is entered when I finish the form.
8. If the saved proof sheet isn't that of my commission as it stands, the screen tells me, and otherwise it doesn't.
9. I can tell which spelling of a word each suggestion uses.
10. A refused form changes nothing, and loses nothing that I typed.
11. A suggestion uses at most one adjustment, only one that I entered, and never changes a locked one.
12. A spelled adjustment counts for just what its letters are worth, and the sheet shows each of them.
13. A sheet that I save bears the day on which I saved it.
14. The date never changes a letter's value, a total or a verdict.
15. A window never changes another commission's files.
16. On the proof sheet, each letter and number is under its own heading, in any script.
17. I can read the whole of a suggestion before I use it.

## Other rules
- Letter names are separated by spaces or commas. Capitals are lowered as in Turkish, so `ELİF` is elif and `TI` is tı. Invisible characters, which a paste may bring, are dropped. Accents count, and a near spelling is an unknown letter, never a guess.
- Each commission keeps its own copy of the value table, so a later change can't spoil an earlier proof.
- A year, a letter's value and an adjustment that's typed as a number have at most four digits. A spelled adjustment may be worth 0 or over 9999, and keeps its sign at 0.
- A commission has a list of adjustments, and one row of it is in use. The first row, for none, can't be edited or removed. Removing the row in use puts the first in use.
- The row in use can be locked, even the first. No key and no search can then edit, remove or swap it. Other rows can still be added, edited and removed.
- An empty amount or 0 removes the adjustment that's being edited, or adds nothing. Letters with no sign, and a sign alone, are refused.
- If the first name after an amount's sign starts with a digit, in any script, the amount has to be a valid number. So `+ 3` and `+٣` are refused, and aren't taken for letters. Anything else after the sign is read as names, so `+-3` has the unknown letter `-3`.
- A form refuses an adjustment that has the reason and the number, or the reason, sign and letters, of another. Reasons are compared as readings are. A form that leaves its adjustment as it was is accepted.
- Using another row counts as one change. Exact lines with no adjustment come first, then the rest, each group with the fewest changes first, and the limit of 100 applies after that. Ties between near misses go the same way. A spelled adjustment that's worth 0 is still an adjustment.
- An adjustment with an unknown letter can be entered and used. The search leaves it out, and says how many such there are, unless the row in use is locked. If that very one is locked, it says so and doesn't search.
- A suggestion says that it has no adjustment only if the list has any.
- A line whose letters and stated adjustment come to the year is "Exact, with a stated addition of 3".
- She may give a letter the value 0 herself. It's then shown as 0, where an unknown letter is shown as `?`.
- A word with an unknown letter can be entered. The search leaves it out, and says how many such words the unlocked places have. If that leaves a place with no word, it names the place and doesn't search.
- A line with no words isn't exact, whatever the adjustment. Its verdict is "No words yet", even if the adjustment has an unknown letter.
- A locked word can't be edited, removed or swapped by hand either. Its alternatives can still be edited.
- Removing the word in use puts the place's first remaining word in the line. Removing its only word removes the place.
- A name in commission.json is used as it's written there. Editing only a word's reading, an adjustment's reason or a letter's value keeps it. If she changes the Letters, Amount or Name field, all of that field is read as typed.
- Renaming a letter in the table doesn't respell any word.
- A word with no reading is shown as its letters, joined by hyphens.
- Two words are shown under the same name if they differ only in invisible characters, in spacing or in how an accent was typed. Capitals and accents count. A suggestion spells a word out even if its namesake can't be used, because of a lock or an unknown letter. A hand-edited letter's name that has a space is put in quotes there, and where an adjustment is stated.
- A form refuses a word that has the letters and the reading of another in its place, with readings compared in that same way. A form that leaves its word as it was is accepted. Repeats in a saved commission are kept, and the search counts each as a choice.
- When a form is refused, the cursor goes to the end of the field that's wrong, or of the first if both are. For a repeat, that's Letters or Amount.
- A screen that's too small cuts text off with an ellipsis. If it cuts a verdict short, the total before it still shows the adjustment.
- Right and Left move through a tall suggestion a panel at a time, and selecting one starts at its top. If the search's summary would leave it no row, the summary scrolls with it. Its total stays on one row with the adjustment, unless the panel is too narrow for them.
- Undo goes back as far as the start of this run.
- A proof sheet can be saved for any line, and says if it isn't exact. It changes only when `p` is pressed, which replaces the last one. It doesn't list unused alternatives or adjustments.
- On the proof sheet, a spelled adjustment's letters follow the words, marked "(added)" or "(subtracted)". They have no running total, so that column ends at the line's own sum.
- The sheet's second line is like `Issued 9 March 2027`, by the computer's clock and time zone as they are when `p` is pressed. If the zone can't be found, it has the day in UTC and ends with `(UTC)`. A computer that's set to UTC, or to no zone at all, gets no such mark.
- By rule 8, a sheet's date never makes it out of date, and nor does having none, as on a sheet from before they were dated. So a date that's changed by hand to another isn't noticed.
- The sheet is out of date if any other byte differs from what `p` would save now, if its date isn't written as `p` writes one, or if it can't be read. With no sheet there's no warning. A change to it from outside may not be noticed until the next start.
- A failed `p` leaves the warning. The exception, by rule 8, is a save that fails after the new sheet is already in the folder.
- On a small screen, the sheet's warning gives way to the total, the verdict and the adjustment. Everything gives way to "Not saved", which is at the very bottom, even over a form. Its reason is cut to one row before it would push out the sheet's warning.
- On the proof sheet, a pasted tab or line break is a space, and pasted direction marks are left out. Any other control character is printed as U+FFFD.
- Each cell of the sheet reads in the direction of its first letter, so a Line of mixed scripts goes the way of its first word. Arabic digits, such as ٣, bring the sheet's marks by themselves only if the next cell doesn't begin with a letter.
- A change is saved within a moment, and again at any exit. If saving fails, the screen says so and it's tried again. If it still fails at the exit, the commission is printed, and the exit code is 1.
- With no change, a saved commission or a folder that has gone is noticed only at the exit. Any file under the name commission.json counts as still there, so a hand edit isn't overwritten then.
- One window at a time can have a commission open.
- A commission.json that's damaged, or has an unknown field, is refused and left as it is.
- `--table-from` is refused for a commission that already exists.
