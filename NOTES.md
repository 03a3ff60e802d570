# Notes

## Open questions
There are none.

## Rules that must always hold
1. A line is called exact only when its total, with any adjustment that I stated, is the year.
2. A letter that isn't in my table is never counted as zero. A line that has one has no total.
3. A suggestion uses only the words that I entered for each place, and never changes a locked word.
4. If my alternatives can make the year, the search finds a way.
5. An adjustment is shown wherever a total that includes it is shown.
6. The proof sheet shows every letter of the line with its value, and they add up to its total.
7. What I've entered isn't lost without my being told. What I type in a form is entered when I finish the form.
8. If the saved proof sheet isn't that of my commission as it stands, the screen tells me, and otherwise it doesn't.
9. I can tell which spelling of a word each suggestion uses.
10. A refused form changes nothing, and loses nothing that I typed.

## Other rules
- Letter names are separated by spaces or commas. Capitals are lowered as in Turkish, so `ELİF` is elif and `TI` is tı. Invisible characters, which a paste may bring, are dropped. Accents count, and a near spelling is an unknown letter, never a guess.
- Each commission keeps its own copy of the value table, so a later change can't spoil an earlier proof.
- A year, a letter's value and an adjustment have at most four digits.
- A commission has at most one adjustment, which she states. Every search counts it, and none invents one.
- A line whose letters and stated adjustment come to the year is "Exact, with a stated addition of 3".
- She may give a letter the value 0 herself. It's then shown as 0, where an unknown letter is shown as `?`.
- A word with an unknown letter can be entered. The search leaves it out, and says how many such words the unlocked places have. If that leaves a place with no word, it names the place and doesn't search.
- A line with no words isn't exact, whatever the adjustment.
- A locked word can't be edited, removed or swapped by hand either. Its alternatives can still be edited.
- Removing the word in use puts the place's first remaining word in the line. Removing its only word removes the place.
- A name in commission.json is used as it's written there. Editing only a word's reading or a letter's value keeps it. If she changes the Letters or Name field, all of that field is read as typed.
- Renaming a letter in the table doesn't respell any word.
- A word with no reading is shown as its letters, joined by hyphens.
- Two words are shown under the same name if they differ only in invisible characters, in spacing or in how an accent was typed. Capitals and accents count. A suggestion spells a word out even if its namesake can't be used, because of a lock or an unknown letter. A hand-edited letter's name that has a space is put in quotes there.
- A form refuses a word that has the letters and the reading of another in its place, with readings compared in that same way. A form that leaves its word as it was is accepted. Repeats in a saved commission are kept, and the search counts each as a choice.
- When a form is refused, the cursor goes to the end of the field that's wrong, or of the first if both are. For a repeated word, that's Letters.
- A screen that's too small cuts text off with an ellipsis. If it cuts a verdict short, the total before it still shows the adjustment.
- Undo goes back as far as the start of this run.
- A proof sheet can be saved for any line, and says if it isn't exact. It changes only when `p` is pressed, which replaces the last one. It doesn't list unused alternatives.
- The sheet is out of date if any byte differs from what `p` would save now, or if it can't be read. With no sheet there's no warning. A change to it from outside may not be noticed until the next start.
- A failed `p` leaves the warning. The exception, by rule 8, is a save that fails after the new sheet is already in the folder.
- On a small screen, the warning gives way to the total, the verdict and the adjustment.
- On the proof sheet, a pasted tab or line break is a space, and direction marks are left out. Any other control character is printed as U+FFFD.
- A change is saved within a moment, and again at any exit. If saving fails, the screen says so and it's tried again. If it still fails at the exit, the commission is printed, and the exit code is 1.
- One window at a time can have a commission open.
- A commission.json that's damaged, or has an unknown field, is refused and left as it is.
- `--table-from` is refused for a commission that already exists.
