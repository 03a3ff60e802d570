# Notes

## Open questions
There are none.

## Rules that must always hold
1. A line is called exact only when its total, with any adjustment that I stated, is the year.
2. A letter that isn't in my table is never counted as zero. A line that has one, in a word or in the adjustment in use, has no total.
3. A suggestion uses only the words that I entered for each place, and at most one adjustment, which I entered too. It never changes a locked word or a locked adjustment.
4. If my words and my adjustments can make the year, the search finds a way.
5. An adjustment is shown wherever a total that includes it is shown.
6. The proof sheet shows every letter of the line and of its spelled adjustment, each with its value, and they add up to its total. A spelled adjustment counts for just what its letters are worth. Each letter and number is under its own heading, in any script.
7. What I've entered isn't lost without my being told. What I type in a form is entered when I finish the form. A refused form changes nothing, and loses nothing that I typed.
8. If the saved proof sheet isn't that of my commission as it stands, the screen tells me, and otherwise it doesn't.
9. I can read the whole of a suggestion before I use it, and tell which spelling of each word it uses.
10. A sheet that I save bears the day on which I saved it. That date never changes a letter's value, a total or a verdict.
11. A window never changes another commission's files.

## Other rules
These are the ones that neither SPEC.md nor README.md gives.

### Letters
- Letter names are separated by spaces or commas. Capitals are lowered as in Turkish, so `ELİF` is elif and `TI` is tı. Invisible characters, which a paste may bring, are dropped. Accents count, and a near spelling is an unknown letter, never a guess.
- A letter's value is a whole number from 0 to 9999. A value of 0 is shown as 0, where an unknown letter's is shown as `?`.
- Each commission keeps its own copy of the value table, so a later change can't spoil an earlier proof.
- Renaming a letter in the table doesn't respell any word.

### Words and adjustments
- A word with no reading is shown as its letters, joined by hyphens.
- Removing the word in use puts the place's first remaining word in the line. Removing its only word removes the place.
- A line with no words has the verdict "No words yet", even if its adjustment has an unknown letter.
- A line whose letters and stated adjustment come to the year is "Exact, with a stated addition of 3".
- The first row of the adjustments, for none, can't be edited or removed.
- A lock protects only the word or the row in use. The others can still be added, edited and removed.
- A spelled adjustment may be worth 0 or over 9999. At 0 it keeps its sign, and the search still ranks it as an adjustment.

### Forms
- If the first name after an amount's sign starts with a digit, in any script, the amount has to be a valid number, so `+ 3` and `+٣` are refused. Anything else after the sign is read as names, so `+-3` has the unknown letter `-3`.
- An adjustment repeats another if it has the same reason, and either the same number or the same sign and letters. A form that leaves its adjustment as it was is accepted.
- Two readings, or two reasons, count as the same if they differ only in invisible characters, in spacing or in how an accent was typed. Capitals and accents count.
- When a form is refused, the cursor goes to the end of the field that's wrong.

### Suggestions
- A word or an adjustment with an unknown letter can be entered and used. The search leaves it out, and says how many it left out, apart from those that a lock kept out anyway.
- If that leaves a place with no word, the search names the place and doesn't run. Nor does it run if the locked adjustment has an unknown letter, and it says so.
- The limit of 100 applies after the exact lines are put in order. Ties between near misses go by that same order.
- A suggestion says that it has no adjustment only if the list has any.
- A suggestion spells a word out even if its namesake can't be used, because of a lock or an unknown letter. Names are compared as readings are.
- Right and Left move through a tall suggestion a panel at a time, and selecting one starts at its top. If the search's summary would leave it no row, the summary scrolls with it. Its total stays on one row with the adjustment, unless the panel is too narrow for them.

### The screen
- A screen that's too small cuts text off with an ellipsis. If it cuts a verdict short, the total before it still shows the adjustment.
- "Not saved" is at the very bottom, even over a form. Its reason is cut to one row before it would push out the sheet's warning.
- Undo goes back as far as the start of this run.

### The proof sheet
- A sheet can be saved for any line, and says if it isn't exact. It changes only when `p` is pressed, which replaces the last one. It doesn't list unused alternatives or adjustments.
- A spelled adjustment's letters have no running total, so that column ends at the line's own sum.
- A computer that's set to UTC, or to no zone at all, gets no `(UTC)` after the date.
- The sheet is out of date if any byte outside its date's line differs from what `p` would save now, if its date isn't written as `p` writes one, or if it can't be read. With no sheet there's no warning.
- A date that's changed by hand to another isn't noticed. Any other change to the sheet from outside may not be noticed until the next start.
- A failed `p` leaves the sheet's warning. The exception, by rule 8, is a save that fails after the new sheet is already in the folder.
- A pasted tab or line break is printed as a space, and pasted direction marks are left out. Any other control character is printed as U+FFFD.
- Each cell reads in the direction of its first letter, so a Line of mixed scripts goes the way of its first word. Arabic digits, such as ٣, bring the sheet's marks by themselves only if the next cell doesn't begin with a letter.

### The saved commission
- A change is saved within a moment, and again at any exit. If saving fails, the screen says so and it's tried again. If it still fails at the exit, the commission is printed, and the exit code is 1.
- At an exit with no change, any file under the name commission.json counts as the commission, so a hand edit isn't overwritten then.
- One window at a time can have a commission open.
- `--table-from` is refused for a commission that already exists.
- A commission.json that's damaged, or has an unknown field, is refused and left as it is.
- Repeats in commission.json are kept, and the search counts each as a choice.
- A letter's name in commission.json is used as it's written there. Editing only a word's reading, an adjustment's reason or a letter's value keeps it. If she changes the Letters, Amount or Name field, all of that field is read as typed.
- A hand-edited name that has a space is put in quotes where a suggestion spells a word out, and where an adjustment is stated.
